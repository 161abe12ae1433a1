package digest

import (
	"fmt"
	"math/rand"
	"strings"
	"testing"
	"time"
)

// flood runs a show of 10,000 comments a minute, and checks each release against what was sent.
func flood(t *testing.T, minutes int, write func(*rand.Rand) string) {
	d := start(t, settings)
	rng := rand.New(rand.NewSource(1))
	sent := map[Comment]bool{}
	var released []time.Duration
	began := time.Now()
	for second := range minutes * 60 {
		if second%300 == 0 {
			wantError(t, d.ShowProduct(fmt.Sprint("product ", second/300)), nil)
		}
		for range 167 {
			comment := Comment{Viewer: fmt.Sprint(rng.Intn(50_000)), Text: write(rng)}
			sent[comment] = true
			_, err := d.AddComment(comment)
			wantError(t, err, nil)
		}

		now := time.Duration(second+1) * time.Second
		release, err := d.Tick(now)
		wantError(t, err, nil)
		if release == nil {
			continue
		}
		if !sent[Comment{Viewer: release.Viewer, Text: release.Text}] {
			t.Fatalf("nobody wrote %+v", release)
		}
		if n := len(released); n >= 6 && now-released[n-6] < time.Minute {
			t.Fatalf("a seventh question in a minute came at %v", now)
		}
		released = append(released, now)
	}
	if len(released) != minutes*6 {
		t.Fatalf("%d questions were released in %d minutes", len(released), minutes)
	}
	t.Logf("%v a comment", time.Since(began)/time.Duration(minutes*60*167))
}

func randomHan(rng *rand.Rand, size int) string {
	var text strings.Builder
	for range size {
		text.WriteRune(rune(0x6000 + rng.Intn(2000)))
	}
	return text.String()
}

func TestFloodOfOrdinaryChat(t *testing.T) {
	flood(t, 30, func(rng *rand.Rand) string {
		switch rng.Intn(5) {
		case 0:
			return fmt.Sprintf("身高%d体重%d斤穿什么码", 150+rng.Intn(40), 80+rng.Intn(100))
		case 1:
			return []string{"多少钱", "包邮吗", "主播什么时候发货"}[rng.Intn(3)]
		case 2:
			return randomHan(rng, 2+rng.Intn(8)) + "吗"
		}
		return "666"
	})
}

// Nearly every comment starts a group, and all of those groups have some pairs in common.
func TestFloodOfDifferentQuestions(t *testing.T) {
	flood(t, 6, func(rng *rand.Rand) string { return randomHan(rng, 8) + "是多少钱" })
}

// These would take minutes if every start of a comment were tried as the piece that it repeats.
func TestHugeCommentOfCopies(t *testing.T) {
	d := start(t, settings)
	text := strings.Repeat("有39吗", 90_090)
	wantOutcome(t, d, Comment{Viewer: "ann", Text: text}, Started)
	wantOutcome(t, d, Comment{Viewer: "ann", Text: "有39吗"}, Repeated)
	wantOutcome(t, d, Comment{Viewer: "ann", Text: strings.Repeat("好", 360_359) + "吗"}, Started)
	gap := strings.Repeat("!", 90_000)
	wantOutcome(t, d, Comment{Viewer: "ann", Text: gap + "有39吗" + gap + gap + "有38吗"}, Started)
	wantRelease(t, d, 0, &Release{text, "ann", 1, "", 0})
}

func TestHugeComment(t *testing.T) {
	d := start(t, settings)
	text := randomHan(rand.New(rand.NewSource(1)), 350_000) + "吗"
	wantOutcome(t, d, Comment{Viewer: "ann", Text: text}, Started)
	wantOutcome(t, d, Comment{Viewer: "bo", Text: text + "呢"}, Joined)
	wantRelease(t, d, 0, &Release{text, "ann", 2, "", 0})
}

// One answer has 2,000 wordings, and closes a group of 20,000 viewers.
func TestHugeAnswer(t *testing.T) {
	d := start(t, settings)
	rng := rand.New(rand.NewSource(1))
	huge := randomHan(rng, 350_000) + "吗"
	answer := Answer{Text: strings.Repeat("好", 350_000), Wordings: []string{huge}}
	for range 1998 {
		answer.Wordings = append(answer.Wordings, randomHan(rng, 2)+"包邮吗")
	}
	answer.Wordings = append(answer.Wordings, "多少钱")

	waiting := []string{"ann"}
	wantOutcome(t, d, Comment{Viewer: "ann", Text: huge}, Started)
	wantOutcome(t, d, Comment{Viewer: "ann", Text: "多少钱"}, Started)
	for number := range 20_000 {
		waiting = append(waiting, fmt.Sprint(number))
		wantOutcome(t, d, Comment{Viewer: fmt.Sprint(number), Text: "多少钱"}, Joined)
	}

	reply := wantGiven(t, d, answer, waiting...)
	wantReply(t, d, Comment{Viewer: "bo", Text: huge + "呢"}, reply)
	wantReply(t, d, Comment{Viewer: "cy", Text: answer.Wordings[1000]}, reply)
	wantOutcome(t, d, Comment{Viewer: "19999", Text: answer.Wordings[1]}, Repeated)
	wantRelease(t, d, 0, nil)
	wantError(t, d.WithdrawAnswer(reply.ID), nil)
	wantOutcome(t, d, Comment{Viewer: "bo", Text: huge}, Started)
}
