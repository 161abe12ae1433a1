// Has cgo compile the C files that come with the built library.
#include "lib/digest_rt.c"
#include "lib/digest_try.c"
