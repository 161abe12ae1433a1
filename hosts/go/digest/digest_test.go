package digest

import (
	"errors"
	"fmt"
	"sync"
	"testing"
	"time"
)

var settings = Settings{
	PerMinute:    6,
	QuestionCues: []string{"吗", "多少", "什么", "?"},
	CheerCues:    []string{"666"},
	Fillers:      []string{"主播", "请问"},
	SizeWords:    []string{"家庭装"},
}

func start(t *testing.T, settings Settings) *Digest {
	t.Helper()
	d, err := New(settings)
	wantError(t, err, nil)
	t.Cleanup(d.Close)
	return d
}

func wantError(t *testing.T, got, want error) {
	t.Helper()
	if !errors.Is(got, want) {
		t.Fatalf("got the error %v, and wanted %v", got, want)
	}
}

func wantOutcome(t *testing.T, d *Digest, comment Comment, want Outcome) {
	t.Helper()
	if got, err := d.AddComment(comment); got != want || err != nil {
		t.Fatalf("%+v gave %v, %v, and wanted %v", comment, got, err, want)
	}
}

func wantRelease(t *testing.T, d *Digest, now time.Duration, want *Release) {
	t.Helper()
	got, err := d.Tick(now)
	if err != nil || (got == nil) != (want == nil) || (got != nil && *got != *want) {
		t.Fatalf("at %v got %+v, %v, and wanted %+v", now, got, err, want)
	}
}

func TestShow(t *testing.T) {
	d := start(t, settings)
	text, live := "主播\x00 多少钱？😍", time.Duration(0)
	wantError(t, d.ShowProduct("大衣"), nil)
	wantRelease(t, d, 60*time.Second, nil)
	wantError(t, d.ShowProduct(""), nil)
	wantOutcome(t, d, Comment{Viewer: "ann", Text: text}, Started)
	wantOutcome(t, d, Comment{Viewer: "bo", Text: "请问多少钱"}, Joined)
	wantOutcome(t, d, Comment{Viewer: "bo", Text: "多少钱"}, Repeated)
	wantOutcome(t, d, Comment{Viewer: "cy", Text: "多少钱", Lag: &live}, Started)
	wantOutcome(t, d, Comment{Viewer: "di", Text: "666"}, Cheer)
	wantOutcome(t, d, Comment{}, Chatter)

	wantRelease(t, d, 61*time.Second, &Release{text, "ann", 2, "大衣", time.Second})
	wantOutcome(t, d, Comment{Viewer: "di", Text: "多少钱"}, JustShown)
	wantRelease(t, d, 66*time.Second, nil)
	wantError(t, d.SetPace(12), nil)
	wantRelease(t, d, 66*time.Second, &Release{"多少钱", "cy", 1, "", 6 * time.Second})
}

func TestTuning(t *testing.T) {
	if got := UsualTuning(); got != (Tuning{65, 5 * time.Second, 10 * time.Second, 3 * time.Minute, time.Minute}) {
		t.Fatalf("the usual tuning is %+v", got)
	}

	tuned := settings
	tuned.Tuning = &Tuning{MinLikeness: 1, ViewerWorth: time.Hour, Patience: 20 * time.Second, Cooldown: 3 * time.Second}
	d := start(t, tuned)
	wantOutcome(t, d, Comment{Viewer: "ann", Text: "包邮吗"}, Started)
	wantOutcome(t, d, Comment{Viewer: "ann", Text: "什么时候发货"}, Started)
	wantOutcome(t, d, Comment{Viewer: "bo", Text: "什么面料"}, Joined)
	wantOutcome(t, d, Comment{Viewer: "cy", Text: "家庭装什么时候发货"}, Started)
	wantRelease(t, d, 20*time.Second, &Release{"什么时候发货", "ann", 2, "", 20 * time.Second})
	wantRelease(t, d, 30*time.Second, nil)
	wantOutcome(t, d, Comment{Viewer: "di", Text: "什么时候发货"}, Started)
}

func TestBadSettingsAreRefused(t *testing.T) {
	cues := []string{"吗"}
	for want, bad := range map[error]Settings{
		ErrBadPace:          {QuestionCues: cues},
		ErrNoQuestionCues:   {PerMinute: 6},
		ErrBlankPhrase:      {PerMinute: 6, QuestionCues: []string{""}},
		ErrInvalidUTF8:      {PerMinute: 6, QuestionCues: []string{"\xff"}},
		ErrBadLikeness:      {PerMinute: 6, QuestionCues: cues, Tuning: &Tuning{}},
		ErrNegativeDuration: {PerMinute: 6, QuestionCues: cues, Tuning: &Tuning{MinLikeness: 1, Lag: -time.Second}},
	} {
		_, err := New(bad)
		wantError(t, err, want)
	}
}

func TestBadInputLosesNothing(t *testing.T) {
	d := start(t, settings)
	wantOutcome(t, d, Comment{Viewer: "ann", Text: "包邮吗"}, Started)
	for _, bad := range []string{"包邮吗\xff", "\xed\xa0\x80", "吗"[:2]} {
		_, err := d.AddComment(Comment{Viewer: "bo", Text: bad})
		wantError(t, err, ErrInvalidUTF8)
		_, err = d.AddComment(Comment{Viewer: bad, Text: "包邮吗"})
		wantError(t, err, ErrInvalidUTF8)
		wantError(t, d.ShowProduct(bad), ErrInvalidUTF8)
	}

	ahead := -time.Second
	_, err := d.AddComment(Comment{Viewer: "bo", Text: "包邮吗", Lag: &ahead})
	wantError(t, err, ErrNegativeDuration)
	wantError(t, d.SetPace(0), ErrBadPace)
	_, err = d.Tick(-time.Second)
	wantError(t, err, ErrClockWentBack)
	if err.Error() != "digest: a tick can't be earlier than the one before" {
		t.Fatalf("the message is %q", err)
	}
	wantRelease(t, d, 0, &Release{"包邮吗", "ann", 1, "", 0})
	wantRelease(t, d, 1<<63-1, nil)
}

func TestConnectionsAtOnce(t *testing.T) {
	d := start(t, settings)
	wantOutcome(t, d, Comment{Viewer: "early", Text: "多少钱"}, Started)
	wantRelease(t, d, 0, &Release{"多少钱", "early", 1, "", 0})

	// Every connection speaks for the same 500 viewers, and ticks before the pace allows a question.
	var connections sync.WaitGroup
	for range 8 {
		connections.Add(1)
		go func() {
			defer connections.Done()
			for viewer := range 500 {
				if _, err := d.AddComment(Comment{Viewer: fmt.Sprint(viewer), Text: "包邮吗"}); err != nil {
					t.Error(err)
				}
				if release, err := d.Tick(0); release != nil || err != nil {
					t.Error(release, err)
				}
			}
		}()
	}
	connections.Wait()
	wantRelease(t, d, 10*time.Second, &Release{"包邮吗", "0", 500, "", 10 * time.Second})
}

func TestCloseDuringCalls(t *testing.T) {
	d := start(t, settings)
	ended := make(chan error)
	for range 4 {
		go func() {
			for {
				if _, err := d.AddComment(Comment{Viewer: "ann", Text: "包邮吗"}); err != nil {
					ended <- err
					return
				}
			}
		}()
	}
	time.Sleep(10 * time.Millisecond)
	d.Close()
	for range 4 {
		wantError(t, <-ended, ErrClosed)
	}
}

func TestLessThanAMicrosecondBelowZeroIsRefused(t *testing.T) {
	d := start(t, settings)
	ahead := -time.Nanosecond
	_, err := d.AddComment(Comment{Viewer: "ann", Text: "包邮吗", Lag: &ahead})
	wantError(t, err, ErrNegativeDuration)
	_, err = d.Tick(-time.Nanosecond)
	wantError(t, err, ErrClockWentBack)
}

// Several goroutines ask the same questions and tick at the same times, while releases are due.
func TestReleasesAmongConnections(t *testing.T) {
	d := start(t, settings)
	var mutex sync.Mutex
	counted, shown := map[string]int{}, map[string]int{}
	for round := range 20 {
		text := fmt.Sprintf("有%d码吗", 30+round)
		wantOutcome(t, d, Comment{Viewer: "first", Text: text}, Started)
		counted[text]++

		releases := 0
		var connections sync.WaitGroup
		for range 8 {
			connections.Add(1)
			go func() {
				defer connections.Done()
				for viewer := range 50 {
					outcome, err := d.AddComment(Comment{Viewer: fmt.Sprint(viewer), Text: text})
					var release *Release
					if err == nil && viewer >= 25 {
						release, err = d.Tick(time.Duration(round) * 10 * time.Second)
					}
					if err != nil || outcome == Started {
						t.Error(outcome, err)
					}

					mutex.Lock()
					if outcome == Joined {
						counted[text]++
					}
					if release != nil {
						releases++
						shown[release.Text] += release.Count
					}
					mutex.Unlock()
				}
			}()
		}
		connections.Wait()

		// Whoever ticks first has spoken for 26 viewers, and nobody has gone further.
		if releases != 1 || shown[text] != 27 || counted[text] != 27 {
			t.Fatalf("%s had %d releases, showing %d of the %d counted", text, releases, shown[text], counted[text])
		}
	}
}
