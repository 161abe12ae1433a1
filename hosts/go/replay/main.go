// Replay reads the log of a show from standard input, and prints what the host would have seen,
// and the replies that viewers would have been sent.
//
// Each line starts with the second at which it happened, and is one of these:
//
//	12 product ID
//	13 say VIEWER TEXT
//	14 answer [PRODUCT] WORDING|WORDING => TEXT
//	15 withdraw NUMBER
//
// An answer with [] is for the whole show. Answers are numbered from 1, in the order of the log.
package main

import (
	"bufio"
	"flag"
	"fmt"
	"io"
	"log"
	"math"
	"os"
	"strconv"
	"strings"
	"time"

	"livechat/digest"
)

func main() {
	log.SetFlags(0)
	pace := flag.Int("pace", 6, "questions a minute")
	flag.Parse()
	if err := replay(os.Stdin, os.Stdout, *pace); err != nil {
		log.Fatal(err)
	}
}

type show struct {
	digest *digest.Digest
	now    time.Duration
	out    io.Writer
}

func replay(in io.Reader, out io.Writer, pace int) error {
	d, err := digest.New(digest.Settings{
		PerMinute:    pace,
		QuestionCues: strings.Fields("? 吗 嘛 么 啥 哪 几 多少 多大 多久 怎么 有没有 能不能 可不可以 是不是"),
		CheerCues:    strings.Fields("666 哈哈 好看 漂亮 买了 冲 爱了 👍 ❤ 这么 那么 怎么这么 么么哒"),
		Fillers:      strings.Fields("主播 请问 这个 这件 这款 啊 呀 呢 哦 的"),
		SizeWords:    strings.Fields("家庭装 旅行装"),
		Synonyms: [][]string{
			{"多少钱", "什么价", "怎么卖"},
			{"钱", "米", "块"},
			{"什么", "啥"},
			{"吗", "么", "嘛"},
		},
	})
	if err != nil {
		return err
	}
	defer d.Close()

	s := show{digest: d, out: out}
	lines := bufio.NewScanner(in)
	lines.Buffer(nil, math.MaxInt)
	for number := 1; lines.Scan(); number++ {
		if err := s.play(lines.Text()); err != nil {
			return fmt.Errorf("line %d: %w", number, err)
		}
	}
	if err := lines.Err(); err != nil {
		return err
	}

	// Carry on until every question has been shown or has gone stale.
	return s.tickUntil(s.now + digest.UsualTuning().Patience)
}

func (s *show) play(line string) error {
	if line == "" {
		return nil
	}
	second, rest, _ := strings.Cut(line, " ")
	event, rest, _ := strings.Cut(rest, " ")
	seconds, err := strconv.ParseUint(second, 10, 32)
	at := time.Duration(seconds) * time.Second
	if err != nil || at < s.now {
		return fmt.Errorf("%q isn't a second at or after the last line's", second)
	}
	if err := s.tickUntil(at); err != nil {
		return err
	}

	switch event {
	case "product":
		return s.digest.ShowProduct(rest)
	case "say":
		viewer, text, _ := strings.Cut(rest, " ")
		_, reply, err := s.digest.AddCommentWithReply(digest.Comment{Viewer: viewer, Text: text})
		if reply != nil {
			s.send(viewer, *reply)
		}
		return err
	case "answer":
		return s.answer(rest)
	case "withdraw":
		id, err := strconv.ParseInt(rest, 10, 64)
		if err != nil {
			return fmt.Errorf("%q isn't an answer's number", rest)
		}
		return s.digest.WithdrawAnswer(digest.AnswerID(id))
	}
	return fmt.Errorf("%q isn't product, say, answer or withdraw", event)
}

func (s *show) answer(line string) error {
	rest, opens := strings.CutPrefix(line, "[")
	product, rest, closes := strings.Cut(rest, "] ")
	wordings, text, hasText := strings.Cut(rest, " => ")
	if !opens || !closes || !hasText {
		return fmt.Errorf("%q isn't [PRODUCT] WORDING|WORDING => TEXT", line)
	}

	answer := digest.Answer{Text: text, Wordings: strings.Split(wordings, "|"), Product: product}
	id, viewers, err := s.digest.GiveAnswer(answer)
	for _, viewer := range viewers {
		s.send(viewer, digest.Reply{ID: id, Text: text})
	}
	return err
}

func (s *show) send(viewer string, reply digest.Reply) {
	fmt.Fprintf(s.out, "%5v @%s #%d %s\n", s.now, viewer, reply.ID, reply.Text)
}

func (s *show) tickUntil(end time.Duration) error {
	allStale := s.now + digest.UsualTuning().Patience
	for s.now < end {
		s.now += time.Second
		if s.now > allStale {
			s.now = end // Nothing is left to show, so the rest of a silence takes one tick.
		}
		release, err := s.digest.Tick(s.now)
		if err != nil {
			return err
		}
		if release != nil {
			fmt.Fprintf(s.out, "%5v [%s] ×%d %s\n", s.now, release.Product, release.Count, release.Text)
		}
	}
	return nil
}
