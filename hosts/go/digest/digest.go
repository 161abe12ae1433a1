// Package digest condenses a flood of live shopping chat into a trickle of questions that the host
// can read.
//
// A Digest has no clock of its own. Each Tick tells it the time, and comments and product changes
// happen at the time of the latest Tick, so tick at least once a second.
package digest

// The header is found by -I, because cgo would look for "lib/digest.h" in its temporary folder first.

// #cgo CFLAGS: -I${SRCDIR}/lib
// #cgo LDFLAGS: ${SRCDIR}/lib/libdigest.a
// #include <stdlib.h>
// #include <digest.h>
import "C"

import (
	_ "embed"
	"runtime"
	"strings"
	"sync"
	"time"
	"unicode/utf8"
	"unsafe"
)

// Settings describe one show.
type Settings struct {
	PerMinute    int      // The host's pace, in questions a minute.
	QuestionCues []string // Phrases that mark a question, such as 吗 and 多少.
	CheerCues    []string // Phrases that mark cheering. A question cue inside one doesn't count.
	Fillers      []string // Phrases that are ignored when questions are compared, such as 请问.
	SizeWords    []string // The shop's own names for sizes. They keep questions apart as numbers do.
	Tuning       *Tuning  // If this is nil, UsualTuning is used.

	// Sets of words that mean the same. When questions are compared, each is read as the first of its
	// set. They never make two sizes, numbers or colors the same.
	Synonyms [][]string
}

// Tuning has the settings that most shows can leave alone. Start from UsualTuning.
type Tuning struct {
	MinLikeness int           // The percentage of character pairs that grouped questions share.
	Lag         time.Duration // How far a viewer's video is behind, unless their comment says.
	ViewerWorth time.Duration // Each viewer moves a question up as much as this much waiting does.
	Patience    time.Duration // A question is dropped once nobody new has asked for this long.
	Cooldown    time.Duration // After a question is shown, asking it does nothing for this long.
}

// UsualTuning returns the library's defaults.
func UsualTuning() Tuning {
	usual := C.digest_Tuning_usual()
	return Tuning{
		MinLikeness: int(usual.min_likeness),
		Lag:         goDuration(usual.lag),
		ViewerWorth: goDuration(usual.viewer_worth),
		Patience:    goDuration(usual.patience),
		Cooldown:    goDuration(usual.cooldown),
	}
}

// A Comment is one line of chat.
type Comment struct {
	Viewer string // Any id that's the same for all of one viewer's comments.
	Text   string
	Lag    *time.Duration // How far this viewer's video is behind, or nil if that isn't known.
}

// An Outcome says what became of a comment.
type Outcome uint8

const (
	Started   Outcome = C.digest_Outcome_started    // It's the first of a new group.
	Joined    Outcome = C.digest_Outcome_joined     // It was counted in a waiting group.
	Repeated  Outcome = C.digest_Outcome_repeated   // Its viewer was already counted or answered.
	JustShown Outcome = C.digest_Outcome_just_shown // The host has only just been shown this.
	Cheer     Outcome = C.digest_Outcome_cheer      // It's cheering.
	Chatter   Outcome = C.digest_Outcome_chatter    // It's neither a question nor a cheer.
	Answered  Outcome = C.digest_Outcome_answered   // It matches an answer, so it has a Reply.
)

// An Answer is what the server should reply to a question, so that the host needn't be shown it.
type Answer struct {
	Text     string   // Viewers get this word for word.
	Wordings []string // One or more ways to ask the question. Each is read as a comment would be.
	Product  string   // The product that it's for, or "" if it's for the whole show.
}

// An AnswerID names one answer of a Digest. They count up from 1.
type AnswerID int64

// A Reply is an answer to send to one viewer.
type Reply struct {
	ID   AnswerID
	Text string
}

// A Release is a question for the host to read.
type Release struct {
	Text    string        // The group's first comment, word for word.
	Viewer  string        // Who wrote that comment.
	Count   int           // How many different viewers asked.
	Product string        // The product that they were looking at, or "" if there was none.
	Waited  time.Duration // The time since the first of them asked.
}

// A Digest follows one show. Any number of goroutines may use it at once.
type Digest struct {
	mutex sync.Mutex

	// The library keeps pointers to these, so they're in C's memory. They're nil once it's closed.
	heap   *C.digest_Heap
	handle *C.digest_Digest
}

// New starts a show at time 0, with no product on it. Close the Digest when the show is over.
func New(settings Settings) (*Digest, error) {
	tuning := UsualTuning()
	if settings.Tuning != nil {
		tuning = *settings.Tuning
	}

	var loan loan
	defer loan.end()
	input := C.digest_Settings{
		per_minute:    C.int64_t(settings.PerMinute),
		question_cues: loan.texts(settings.QuestionCues),
		cheer_cues:    loan.texts(settings.CheerCues),
		fillers:       loan.texts(settings.Fillers),
		size_words:    loan.texts(settings.SizeWords),
		synonyms:      loan.sets(settings.Synonyms),
		tuning: C.digest_Tuning{
			min_likeness: C.int64_t(tuning.MinLikeness),
			lag:          cDuration(tuning.Lag),
			viewer_worth: cDuration(tuning.ViewerWorth),
			patience:     cDuration(tuning.Patience),
			cooldown:     cDuration(tuning.Cooldown),
		},
	}
	if loan.err != nil {
		return nil, loan.err
	}

	d := &Digest{
		heap:   (*C.digest_Heap)(C.calloc(1, C.sizeof_digest_Heap)),
		handle: (*C.digest_Digest)(C.calloc(1, C.sizeof_digest_Digest)),
	}
	err := request(d, func() result {
		var out C.digest_DigestOrProblem
		status := C.digest_try_Digest_new(d.heap, &input, &out)
		return result{status, out.kind == C.digest_DigestOrProblem_failed, out.anon0[:]}
	}, func(handle *C.digest_Digest) C.digest_TryStatus {
		*d.handle = *handle
		return C.digest_RETURNED
	})
	if err != nil {
		d.Close()
		return nil, err
	}
	return d, nil
}

// SetPace changes the host's pace. The wait for the next question counts from the last one.
func (d *Digest) SetPace(perMinute int) error {
	return d.command(func(out *C.digest_NothingOrProblem) C.digest_TryStatus {
		return C.digest_try_Digest_set_pace(d.heap, d.handle, C.int64_t(perMinute), out)
	})
}

// ShowProduct says that this product is now on show, or with "" that none is.
func (d *Digest) ShowProduct(product string) error {
	var loan loan
	defer loan.end()
	input := loan.product(product)
	if loan.err != nil {
		return loan.err
	}
	return d.call(func() C.digest_TryStatus {
		return C.digest_try_Digest_show_product(d.heap, d.handle, input)
	})
}

// AddComment takes in a line of chat, and says what became of it. A server that gives answers should
// call AddCommentWithReply, since a viewer is only Answered once.
func (d *Digest) AddComment(comment Comment) (Outcome, error) {
	outcome, _, err := d.AddCommentWithReply(comment)
	return outcome, err
}

// AddCommentWithReply is AddComment, but also returns what the server should send to the viewer.
// That's nil unless the outcome is Answered.
func (d *Digest) AddCommentWithReply(comment Comment) (Outcome, *Reply, error) {
	var loan loan
	defer loan.end()
	input := C.digest_Comment{viewer: loan.text(comment.Viewer), text: loan.text(comment.Text)}
	if loan.err != nil {
		return Chatter, nil, loan.err
	}
	if comment.Lag != nil {
		input.lag = C.digest_DurationOrNone{is_some: true, value: cDuration(*comment.Lag)}
	}

	var outcome Outcome
	var reply *Reply
	err := request(d, func() result {
		var out C.digest_OutcomeOrProblem
		status := C.digest_try_Digest_add_comment(d.heap, d.handle, &input, &out)
		return result{status, out.kind == C.digest_OutcomeOrProblem_failed, out.anon0[:]}
	}, func(found *C.digest_Outcome) C.digest_TryStatus {
		if outcome = Outcome(found.kind); outcome != Answered {
			return C.digest_RETURNED // No other outcome has anything to free.
		}
		answered := member[C.digest_Reply](found.anon0[:])
		reply = &Reply{ID: AnswerID(answered.id), Text: goString(answered.text)}
		return C.digest_try_drop_Outcome(d.heap, found)
	})
	if err != nil {
		return Chatter, nil, err
	}
	return outcome, reply, nil
}

// GiveAnswer puts an answer in force at once, and closes each waiting group whose first comment
// matches it. The server should send its text to the viewers that are returned.
func (d *Digest) GiveAnswer(answer Answer) (id AnswerID, viewers []string, err error) {
	var loan loan
	defer loan.end()
	input := C.digest_Answer{
		text:     loan.text(answer.Text),
		wordings: loan.texts(answer.Wordings),
		product:  loan.product(answer.Product),
	}
	if loan.err != nil {
		return 0, nil, loan.err
	}

	err = request(d, func() result {
		var out C.digest_GivenOrProblem
		status := C.digest_try_Digest_give_answer(d.heap, d.handle, &input, &out)
		return result{status, out.kind == C.digest_GivenOrProblem_failed, out.anon0[:]}
	}, func(given *C.digest_Given) C.digest_TryStatus {
		id = AnswerID(given.id)
		for _, viewer := range unsafe.Slice(given.viewers.data, given.viewers.size) {
			viewers = append(viewers, goString(viewer))
		}
		return C.digest_try_drop_Given(d.heap, given)
	})
	if err != nil {
		return 0, nil, err
	}
	return id, viewers, nil
}

// WithdrawAnswer takes an answer out of force, so that it matches nothing.
func (d *Digest) WithdrawAnswer(id AnswerID) error {
	return d.command(func(out *C.digest_NothingOrProblem) C.digest_TryStatus {
		return C.digest_try_Digest_withdraw_answer(d.heap, d.handle, C.int64_t(id), out)
	})
}

// Tick moves the clock to now, which is the time since New, as time.Since gives it. It returns the
// next question for the host, or nil if none is waiting or the pace doesn't allow one yet.
func (d *Digest) Tick(now time.Duration) (*Release, error) {
	var release *Release
	err := request(d, func() result {
		var out C.digest_ReleaseOrNoneOrProblem
		status := C.digest_try_Digest_tick(d.heap, d.handle, cDuration(now), &out)
		return result{status, out.kind == C.digest_ReleaseOrNoneOrProblem_failed, out.anon0[:]}
	}, func(found *C.digest_ReleaseOrNone) C.digest_TryStatus {
		if found.is_some {
			release = goRelease(&found.value)
		}
		return C.digest_try_drop_ReleaseOrNone(d.heap, found)
	})
	if err != nil {
		return nil, err
	}
	return release, nil
}

// Close frees the Digest's memory. Later calls return ErrClosed, and closing again does nothing.
func (d *Digest) Close() {
	d.mutex.Lock()
	defer d.mutex.Unlock()
	d.free()
}

func (d *Digest) free() {
	if d.heap == nil {
		return
	}
	C.digest_free_heap(d.heap)
	C.free(unsafe.Pointer(d.heap))
	C.free(unsafe.Pointer(d.handle))
	d.heap, d.handle = nil, nil
}

// call gives one caller at a time the use of the heap and the handle.
func (d *Digest) call(use func() C.digest_TryStatus) error {
	d.mutex.Lock()
	defer d.mutex.Unlock()
	if d.heap == nil {
		return ErrClosed
	}

	// Why a call stopped belongs to the thread, so stay on one.
	runtime.LockOSThread()
	defer runtime.UnlockOSThread()
	if use() != C.digest_RETURNED {
		err := &StoppedError{Reason: C.GoString(C.digest_stopped())}
		d.free()
		return err
	}
	return nil
}

// A result is what comes back from an export that can fail. The header has a struct for each, such as
// GivenOrProblem, with a kind and a union of the value and the Problem. Go has no unions, so cgo gives
// that one as an array of bytes, which it names anon0.
type result struct {
	status C.digest_TryStatus // The other fields mean nothing unless this is RETURNED.
	failed bool
	union  []byte
}

// member reads one of the header's unions as a T. That's safe once the kind beside the union has
// shown that it holds a T, since C starts each member at the union's first byte, and makes room for
// the largest. Any pointers in it lead to the library's heap, so Go's collector needn't see them.
func member[T any](union []byte) *T { return (*T)(unsafe.Pointer(&union[0])) }

// request calls an export that returns a T or fails with a Problem. What a T points to is in the
// Digest's heap, so take has to copy and free that, and runs before the lock is let go.
func request[T any](d *Digest, export func() result, take func(*T) C.digest_TryStatus) error {
	var problem error
	err := d.call(func() C.digest_TryStatus {
		got := export()
		if got.status != C.digest_RETURNED {
			return got.status
		}
		if got.failed {
			problem = Problem(*member[C.digest_Problem](got.union))
			return got.status
		}
		return take(member[T](got.union))
	})
	if err != nil {
		return err
	}
	return problem
}

// command calls an export that returns nothing or fails with a Problem.
func (d *Digest) command(export func(*C.digest_NothingOrProblem) C.digest_TryStatus) error {
	return request(d, func() result {
		var out C.digest_NothingOrProblem
		status := export(&out)
		return result{status, out.kind == C.digest_NothingOrProblem_failed, out.anon0[:]}
	}, func(*struct{}) C.digest_TryStatus { return C.digest_RETURNED })
}

// Go's cache doesn't look at an archive in LDFLAGS. Embedding it makes each new build count.
//
//go:embed lib/libdigest.a
var _ string

// A loan lets the library read Go's strings in place during one call.
//
// Check err before the call. Invalid UTF-8 would stop the library, and lose the whole Digest.
type loan struct {
	pinner runtime.Pinner
	err    error
}

func (l *loan) text(s string) C.digest_Text {
	if !utf8.ValidString(s) {
		l.err = ErrInvalidUTF8
	}
	if s == "" {
		return C.digest_Text{}
	}
	data := unsafe.StringData(s)
	l.pinner.Pin(data)
	return C.digest_Text{data: (*C.char)(unsafe.Pointer(data)), size: C.size_t(len(s))}
}

func (l *loan) product(s string) C.digest_TextOrNone {
	return C.digest_TextOrNone{is_some: s != "", value: l.text(s)}
}

func (l *loan) texts(list []string) C.digest_TextList {
	if len(list) == 0 {
		return C.digest_TextList{}
	}
	items := make([]C.digest_Text, len(list))
	for i, s := range list {
		items[i] = l.text(s)
	}
	l.pinner.Pin(&items[0])
	return C.digest_TextList{data: &items[0], size: C.size_t(len(items))}
}

func (l *loan) sets(list [][]string) C.digest_TextListList {
	if len(list) == 0 {
		return C.digest_TextListList{}
	}
	items := make([]C.digest_TextList, len(list))
	for i, set := range list {
		items[i] = l.texts(set)
	}
	l.pinner.Pin(&items[0])
	return C.digest_TextListList{data: &items[0], size: C.size_t(len(items))}
}

func (l *loan) end() { l.pinner.Unpin() }

// cDuration rounds down, so that a negative duration stays negative and is refused.
func cDuration(d time.Duration) C.digest_Duration {
	micros := d.Microseconds()
	if d%time.Microsecond < 0 {
		micros--
	}
	return C.digest_Duration(micros)
}

func goDuration(d C.digest_Duration) time.Duration { return time.Duration(d) * time.Microsecond }

func goString(text C.digest_Text) string {
	return strings.Clone(unsafe.String((*byte)(unsafe.Pointer(text.data)), text.size))
}

func goRelease(from *C.digest_Release) *Release {
	release := &Release{
		Text:   goString(from.text),
		Viewer: goString(from.viewer),
		Count:  int(from.count),
		Waited: goDuration(from.waited),
	}
	if from.product.is_some {
		release.Product = goString(from.product.value)
	}
	return release
}

func describe(p Problem) string {
	var message C.digest_Text
	if C.digest_try_Problem_describe(nil, C.digest_Problem(p), &message) != C.digest_RETURNED {
		return "unknown problem"
	}
	defer C.digest_drop_Text(&message)
	return goString(message)
}
