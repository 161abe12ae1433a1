package main

import (
	"fmt"
	"io"
	"os"
	"strings"
	"testing"
	"time"
)

func TestSampleShow(t *testing.T) {
	in, err := os.Open("show.txt")
	if err != nil {
		t.Fatal(err)
	}
	defer in.Close()

	var out strings.Builder
	if err := replay(in, &out, 6); err != nil {
		t.Fatal(err)
	}
	want := `
   5s [羊毛大衣] ×3 主播这件多少钱？
  15s [羊毛大衣] ×3 什么时候发货
  25s [羊毛大衣] ×2 身高160体重120斤穿什么码
  35s [羊毛大衣] ×2 有XL吗
  45s [羊毛大衣] ×1 会起球吗
  55s [围巾] ×4 这个多少钱
 1m5s [羊毛大衣] ×1 身高160，体重130斤穿什么码
1m15s [羊毛大衣] ×1 有L码吗
1m25s [围巾] ×1 什么时候发货
`
	if "\n"+out.String() != want {
		t.Fatalf("got\n%s\nand wanted%s", &out, want)
	}
}

func TestBadLinesAreNamed(t *testing.T) {
	for _, bad := range []string{"soon say ann 好", "4 say ann 好", "6 sing ann 好", "6 say ann \xff"} {
		err := replay(strings.NewReader("5 product hat\n"+bad), io.Discard, 6)
		if err == nil || !strings.HasPrefix(err.Error(), "line 2: ") {
			t.Errorf("%q gave %v", bad, err)
		}
	}
}

func TestBadAnswerLinesAreNamed(t *testing.T) {
	for _, bad := range []string{
		"answer hat] 多少钱 => 59元", "answer [hat 多少钱 => 59元", "answer [hat] 多少钱 59元",
		"answer [hat] 多少钱|666 => 59元", "answer [hat] 多少钱 =>  ", "withdraw 2", "withdraw one",
	} {
		err := replay(strings.NewReader("5 answer [] 包邮吗 => 包邮\n6 "+bad), io.Discard, 6)
		if err == nil || !strings.HasPrefix(err.Error(), "line 2: ") {
			t.Errorf("%q gave %v", bad, err)
		}
	}
}

func TestSampleAnswers(t *testing.T) {
	log, err := os.ReadFile("answers.txt")
	if err != nil {
		t.Fatal(err)
	}
	want := `
   3s [羊毛大衣] ×1 会起球吗
   6s @桃子 #2 到手199元！
   6s @木木 #2 到手199元！
   7s @阿杰 #2 到手199元！
   9s @圆圆 #1 全国包邮，偏远地区除外
  13s [羊毛大衣] ×1 新疆包邮吗
  31s [羊毛大衣] ×1 多少钱
`
	if got := replayed(t, string(log), 6); "\n"+got != want {
		t.Fatalf("got\n%s\nand wanted%s", got, want)
	}
}

func TestAnswerIsPrintedWordForWord(t *testing.T) {
	got := replayed(t, "0 product red hat\n0 answer [red hat] 多 少 钱 => [a|b] =>  c \n0 say ann 多少钱\n", 6)
	if want := "   0s @ann #1 [a|b] =>  c \n"; got != want {
		t.Fatalf("got %q, and wanted %q", got, want)
	}
}

func TestEachSetOfSynonyms(t *testing.T) {
	var log strings.Builder
	for viewer, text := range strings.Fields("怎么卖 什么价 多少钱 多少米 多少块 包邮嘛 包邮么 包邮吗 啥料 什么料") {
		fmt.Fprintf(&log, "0 say %d %s\n", viewer, text)
	}
	want := "   1s [] ×5 怎么卖\n  11s [] ×3 包邮嘛\n  21s [] ×2 啥料\n"
	if got := replayed(t, log.String(), 6); got != want {
		t.Fatalf("got %q, and wanted %q", got, want)
	}
}

// replayed returns what a short log prints, which takes a moment unless something is wrong.
func replayed(t *testing.T, log string, pace int) string {
	t.Helper()
	var out strings.Builder
	done := make(chan error, 1)
	go func() { done <- replay(strings.NewReader(log), &out, pace) }()
	select {
	case err := <-done:
		if err != nil {
			t.Fatal(err)
		}
	case <-time.After(20 * time.Second):
		t.Fatal("the replay is still running")
	}
	return out.String()
}

func TestLogInUnixSeconds(t *testing.T) {
	got := replayed(t, "1800000000 product hat\n1800000010 say ann 包邮吗\n", 6)
	if want := "500000h0m11s [hat] ×1 包邮吗\n"; got != want {
		t.Fatalf("got %q, and wanted %q", got, want)
	}
}

// A backlog comes out until it goes stale, however long the silence after it.
func TestSilenceOfAnyLength(t *testing.T) {
	var backlog, shown strings.Builder
	for size := range 200 {
		fmt.Fprintf(&backlog, "0 say ann 有%d码吗\n", size)
		if size < 180 {
			fmt.Fprintf(&shown, "%5v [] ×1 有%d码吗\n", time.Duration(size+1)*time.Second, size)
		}
	}
	for _, silence := range []time.Duration{180, 181, 182, 1000, 1<<32 - 1} {
		got := replayed(t, fmt.Sprintf("%s%d say bo 包邮吗\n", &backlog, silence), 60)
		if want := fmt.Sprintf("%s%5v [] ×1 包邮吗\n", &shown, (silence+1)*time.Second); got != want {
			t.Fatalf("after %d seconds, got\n%s\nand wanted\n%s", silence, got, want)
		}
	}
}
