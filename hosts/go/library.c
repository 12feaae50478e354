// Has cgo compile the C that comes with the built library.
#include "lib/figures_rt.c"
#include "lib/figures_try.c"
