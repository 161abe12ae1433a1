package digest

import (
	"fmt"
	"slices"
	"sync"
	"testing"
	"time"
)

func wantGiven(t *testing.T, d *Digest, answer Answer, want ...string) Reply {
	t.Helper()
	id, viewers, err := d.GiveAnswer(answer)
	if err != nil || !slices.Equal(viewers, want) {
		t.Fatalf("%+v gave %q, %v, and wanted %q", answer, viewers, err, want)
	}
	return Reply{ID: id, Text: answer.Text}
}

func wantReply(t *testing.T, d *Digest, comment Comment, want Reply) {
	t.Helper()
	outcome, got, err := d.AddCommentWithReply(comment)
	if outcome != Answered || got == nil || *got != want || err != nil {
		t.Fatalf("%+v gave %v, %+v, %v, and wanted %+v", comment, outcome, got, err, want)
	}
}

func TestAnswers(t *testing.T) {
	d := start(t, settings)
	wantError(t, d.ShowProduct("大衣"), nil)
	wantOutcome(t, d, Comment{Viewer: "小雨", Text: "多少钱"}, Started)
	wantOutcome(t, d, Comment{Viewer: "", Text: "请问多少钱"}, Joined)
	wantGiven(t, d, Answer{Text: "59元", Wordings: []string{"多少钱"}, Product: "围巾"})
	price := wantGiven(t, d, Answer{Text: " 199元\x00😍\n", Wordings: []string{"什么价", "多少钱"}, Product: "大衣"}, "小雨", "")
	shipping := wantGiven(t, d, Answer{Text: "包邮", Wordings: []string{"包邮吗"}})

	wantReply(t, d, Comment{Viewer: "bo", Text: "什么价"}, price)
	wantReply(t, d, Comment{Viewer: "bo", Text: "包邮吗"}, shipping)
	wantOutcome(t, d, Comment{Viewer: "cy", Text: "包邮吗"}, Answered)
	if outcome, reply, err := d.AddCommentWithReply(Comment{Viewer: "小雨", Text: "什么价"}); outcome != Repeated || reply != nil || err != nil {
		t.Fatal(outcome, reply, err)
	}
	wantRelease(t, d, time.Second, nil)

	wantError(t, d.WithdrawAnswer(price.ID), nil)
	wantError(t, d.WithdrawAnswer(price.ID), ErrUnknownAnswer)
	wantError(t, d.WithdrawAnswer(0), ErrUnknownAnswer)
	wantOutcome(t, d, Comment{Viewer: "bo", Text: "什么价"}, Started)

	d.Close()
	_, _, err := d.GiveAnswer(Answer{Text: "包邮", Wordings: []string{"包邮吗"}})
	wantError(t, err, ErrClosed)
	wantError(t, d.WithdrawAnswer(shipping.ID), ErrClosed)
}

func TestBadAnswersChangeNothing(t *testing.T) {
	d := start(t, settings)
	wantError(t, d.ShowProduct("coat"), nil)
	wantOutcome(t, d, Comment{Viewer: "ann", Text: "多少钱"}, Started)
	for _, bad := range []struct {
		answer Answer
		want   error
	}{
		{Answer{"199元", nil, "coat"}, ErrNoWordings},
		{Answer{"199元", []string{"多少钱", "666"}, "coat"}, ErrNotAQuestion},
		{Answer{"   ", []string{"多少钱"}, "coat"}, ErrBlankAnswer},
		{Answer{"", []string{"多少钱"}, "coat"}, ErrBlankAnswer},
		{Answer{"199\xff", []string{"多少钱"}, "coat"}, ErrInvalidUTF8},
		{Answer{"199元", []string{"多少钱", "包邮吗\xff"}, "coat"}, ErrInvalidUTF8},
		{Answer{"199元", []string{"多少钱"}, "coat\xff"}, ErrInvalidUTF8},
	} {
		_, _, err := d.GiveAnswer(bad.answer)
		wantError(t, err, bad.want)
	}
	wantOutcome(t, d, Comment{Viewer: "bo", Text: "多少钱"}, Joined)
	wantRelease(t, d, time.Second, &Release{"多少钱", "ann", 2, "coat", time.Second})
}

// Every connection speaks for the same viewers, and one gives the answer partway through. Whether
// they asked before it or after, each viewer gets it exactly once.
func TestAnswerAmongConnections(t *testing.T) {
	d := start(t, settings)
	for round := range 20 {
		text := fmt.Sprintf("有%d码吗", 30+round)
		var mutex sync.Mutex
		got := map[string]int{}
		send := func(viewers ...string) {
			mutex.Lock()
			defer mutex.Unlock()
			for _, viewer := range viewers {
				got[viewer]++
			}
		}

		var connections sync.WaitGroup
		for connection := range 8 {
			connections.Add(1)
			go func() {
				defer connections.Done()
				for number := range 100 {
					if connection == 0 && number == 50 {
						_, waiting, err := d.GiveAnswer(Answer{Text: "有", Wordings: []string{text}})
						if err != nil {
							t.Error(err)
						}
						send(waiting...)
					}
					viewer := fmt.Sprint(number)
					if _, reply, err := d.AddCommentWithReply(Comment{Viewer: viewer, Text: text}); err != nil {
						t.Error(err)
					} else if reply != nil {
						send(viewer)
					}
				}
			}()
		}
		connections.Wait()

		for number := range 100 {
			if times := got[fmt.Sprint(number)]; times != 1 {
				t.Fatalf("viewer %d got the answer to %s %d times", number, text, times)
			}
		}
		wantRelease(t, d, time.Duration(round)*time.Minute, nil)
	}
}
