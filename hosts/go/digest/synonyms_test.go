package digest

import (
	"fmt"
	"strings"
	"testing"
)

func withSynonyms(sets ...[]string) Settings {
	listed := settings
	listed.Synonyms = sets
	return listed
}

func TestSynonyms(t *testing.T) {
	d := start(t, withSynonyms([]string{"多少钱", "什么价"}, []string{"钱", "米", "块"}))
	wantOutcome(t, d, Comment{Viewer: "ann", Text: "主播，什么价？"}, Started)
	wantOutcome(t, d, Comment{Viewer: "bo", Text: "多少米"}, Joined)
	wantOutcome(t, d, Comment{Viewer: "bo", Text: "多少钱"}, Repeated)
	wantOutcome(t, d, Comment{Viewer: "cy", Text: "有2米的吗"}, Started)
	wantOutcome(t, d, Comment{Viewer: "di", Text: "有2块的吗"}, Started)
	wantRelease(t, d, 0, &Release{"主播，什么价？", "ann", 2, "", 0})

	reply := wantGiven(t, d, Answer{Text: "199元", Wordings: []string{"什么价"}})
	wantReply(t, d, Comment{Viewer: "cy", Text: "多少块"}, reply)
}

func TestBadSynonymsAreRefused(t *testing.T) {
	for _, bad := range []struct {
		sets [][]string
		want error
	}{
		{[][]string{{}}, ErrTooFewSynonyms},
		{[][]string{{"什么", "啥"}, nil}, ErrTooFewSynonyms},
		{[][]string{{"啥"}}, ErrTooFewSynonyms},
		{[][]string{{"啥", " "}}, ErrBlankSynonym},
		{[][]string{{"", "啥"}}, ErrBlankSynonym},
		{[][]string{{"啥", "\xff"}}, ErrInvalidUTF8},
		{[][]string{{"什么", "什 么"}}, ErrRepeatedSynonym},
		{[][]string{{"什么", "啥"}, {"怎么", "啥"}}, ErrRepeatedSynonym},
	} {
		_, err := New(withSynonyms(bad.sets...))
		wantError(t, err, bad.want)
	}
}

// There are 20,000 sets, and a comment has 350,000 listed words.
func TestHugeSynonyms(t *testing.T) {
	sets := [][]string{{"多少钱", "米", "块"}}
	for number := range 19_999 {
		stem := fmt.Sprintf("%c%c", 0x6000+number%200, 0x6000+number/200)
		sets = append(sets, []string{stem + "甲", stem + "乙"})
	}

	d := start(t, withSynonyms(sets...))
	text := strings.Repeat("米", 350_000) + "吗"
	wantOutcome(t, d, Comment{Viewer: "ann", Text: text}, Started)
	wantOutcome(t, d, Comment{Viewer: "bo", Text: strings.Repeat("块", 350_000) + "吗"}, Joined)
	wantOutcome(t, d, Comment{Viewer: "cy", Text: sets[19_999][0] + "吗"}, Started)
	wantOutcome(t, d, Comment{Viewer: "cy", Text: sets[19_999][1] + "吗"}, Repeated)
	wantRelease(t, d, 0, &Release{text, "ann", 2, "", 0})
}
