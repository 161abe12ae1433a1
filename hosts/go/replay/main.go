// Replay reads the log of a show from standard input, and prints what the host would have seen.
//
// Each line starts with the second at which it happened, and is one of these:
//
//	12 product ID
//	13 say VIEWER TEXT
package main

import (
	"bufio"
	"flag"
	"fmt"
	"io"
	"log"
	"math"
	"os"
	"strconv"
	"strings"
	"time"

	"livechat/digest"
)

func main() {
	log.SetFlags(0)
	pace := flag.Int("pace", 6, "questions a minute")
	flag.Parse()
	if err := replay(os.Stdin, os.Stdout, *pace); err != nil {
		log.Fatal(err)
	}
}

type show struct {
	digest *digest.Digest
	now    time.Duration
	out    io.Writer
}

func replay(in io.Reader, out io.Writer, pace int) error {
	d, err := digest.New(digest.Settings{
		PerMinute:    pace,
		QuestionCues: strings.Fields("? 吗 嘛 么 啥 哪 几 多少 多大 多久 怎么 有没有 能不能 可不可以 是不是"),
		CheerCues:    strings.Fields("666 哈哈 好看 漂亮 买了 冲 爱了 👍 ❤ 这么 那么 怎么这么 么么哒"),
		Fillers:      strings.Fields("主播 请问 这个 这件 这款 啊 呀 呢 哦 的"),
		SizeWords:    strings.Fields("家庭装 旅行装"),
	})
	if err != nil {
		return err
	}
	defer d.Close()

	s := show{digest: d, out: out}
	lines := bufio.NewScanner(in)
	lines.Buffer(nil, math.MaxInt)
	for number := 1; lines.Scan(); number++ {
		if err := s.play(lines.Text()); err != nil {
			return fmt.Errorf("line %d: %w", number, err)
		}
	}
	if err := lines.Err(); err != nil {
		return err
	}

	// Carry on until every question has been shown or has gone stale.
	return s.tickUntil(s.now + digest.UsualTuning().Patience)
}

func (s *show) play(line string) error {
	if line == "" {
		return nil
	}
	second, rest, _ := strings.Cut(line, " ")
	event, rest, _ := strings.Cut(rest, " ")
	seconds, err := strconv.ParseUint(second, 10, 32)
	at := time.Duration(seconds) * time.Second
	if err != nil || at < s.now {
		return fmt.Errorf("%q isn't a second at or after the last line's", second)
	}
	if err := s.tickUntil(at); err != nil {
		return err
	}

	switch event {
	case "product":
		return s.digest.ShowProduct(rest)
	case "say":
		viewer, text, _ := strings.Cut(rest, " ")
		_, err := s.digest.AddComment(digest.Comment{Viewer: viewer, Text: text})
		return err
	}
	return fmt.Errorf("%q isn't product or say", event)
}

func (s *show) tickUntil(end time.Duration) error {
	allStale := s.now + digest.UsualTuning().Patience
	for s.now < end {
		s.now += time.Second
		if s.now > allStale {
			s.now = end // Nothing is left to show, so the rest of a silence takes one tick.
		}
		release, err := s.digest.Tick(s.now)
		if err != nil {
			return err
		}
		if release != nil {
			fmt.Fprintf(s.out, "%5v [%s] ×%d %s\n", s.now, release.Product, release.Count, release.Text)
		}
	}
	return nil
}
