package digest

// #include <digest.h>
import "C"

import "errors"

// A Problem is the library's reason for refusing a call. A refused call changes nothing.
type Problem uint8

const (
	ErrBadPace          Problem = C.digest_Problem_bad_pace
	ErrBadLikeness      Problem = C.digest_Problem_bad_likeness
	ErrNegativeDuration Problem = C.digest_Problem_negative_duration
	ErrNoQuestionCues   Problem = C.digest_Problem_no_question_cues
	ErrBlankPhrase      Problem = C.digest_Problem_blank_phrase
	ErrClockWentBack    Problem = C.digest_Problem_clock_went_back
	ErrNoWordings       Problem = C.digest_Problem_no_wordings
	ErrNotAQuestion     Problem = C.digest_Problem_not_a_question
	ErrBlankAnswer      Problem = C.digest_Problem_blank_answer
	ErrUnknownAnswer    Problem = C.digest_Problem_unknown_answer
	ErrTooFewSynonyms   Problem = C.digest_Problem_too_few_synonyms
	ErrBlankSynonym     Problem = C.digest_Problem_blank_synonym
	ErrRepeatedSynonym  Problem = C.digest_Problem_repeated_synonym
)

func (p Problem) Error() string { return "digest: " + describe(p) }

var (
	// ErrInvalidUTF8 refuses text that couldn't be shown word for word. The Digest carries on.
	ErrInvalidUTF8 = errors.New("digest: text isn't valid UTF-8")

	// ErrClosed is returned by calls after Close, or after a StoppedError.
	ErrClosed = errors.New("digest: closed")
)

// A StoppedError means that the library ran out of memory or met a bug. The Digest is closed.
type StoppedError struct{ Reason string }

func (e *StoppedError) Error() string { return "digest: stopped: " + e.Reason }
