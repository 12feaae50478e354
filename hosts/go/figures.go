// Package figures finds amounts and dates in streaming Japanese text, and rewrites them in one
// plain form. It calls the Stet library, which has to be built into lib/ first.
package figures

// #cgo LDFLAGS: ${SRCDIR}/lib/libfigures.a
// #include <stdlib.h>
// #include "lib/figures.h"
import "C"

import (
	_ "embed"
	"errors"
	"fmt"
	"runtime"
	"sync"
	"unsafe"
)

// Go's build cache ignores an archive in LDFLAGS, and this makes it notice a new one.
//
//go:embed lib/libfigures.a
var _ string

// ErrClosed is returned by a Normalizer that has been closed.
var ErrClosed = errors.New("figures: the normalizer is closed")

// A Normalizer handles one stream at a time. Calls from several goroutines take turns.
type Normalizer struct {
	mutex  sync.Mutex
	heap   *C.figures_Heap // Owns all that the library allocates, and is nil once closed.
	handle C.figures_Normalizer
}

// New checks the tables and copies them. Close the Normalizer to free its memory.
func New(tables Tables) (*Normalizer, error) {
	var lender lender
	defer lender.Unpin()
	lent := lender.tables(tables)
	if lender.err != nil {
		return nil, lender.err
	}

	n := &Normalizer{heap: (*C.figures_Heap)(C.calloc(1, C.sizeof_figures_Heap))}
	var result C.figures_NormalizerOrBadTable
	err := n.call(func() C.figures_TryStatus { return C.figures_try_Normalizer_new(n.heap, &lent, &result) })
	if err != nil {
		return nil, err
	}
	if result.kind != C.figures_NormalizerOrBadTable_ok {
		defer n.Close()
		return nil, n.tableError((*C.figures_BadTable)(unsafe.Pointer(&result.anon0)))
	}

	n.handle = *(*C.figures_Normalizer)(unsafe.Pointer(&result.anon0))
	return n, nil
}

// Push takes the stream's next bytes, which may end anywhere, and returns the text that's now
// settled. After a NotUTF8Error, it's as if the chunk had never been pushed.
func (n *Normalizer) Push(chunk []byte) (Output, error) {
	bytes := C.figures_Bytes{data: (*C.uint8_t)(unsafe.SliceData(chunk)), size: C.size_t(len(chunk))}
	return n.output(func(handle *C.figures_Normalizer, result *C.figures_OutputOrNotUtf8) C.figures_TryStatus {
		return C.figures_try_Normalizer_push(n.heap, handle, bytes, result)
	})
}

// Finish ends the stream, and returns whatever was held. The next Push begins a new stream.
func (n *Normalizer) Finish() (Output, error) {
	return n.output(func(handle *C.figures_Normalizer, result *C.figures_OutputOrNotUtf8) C.figures_TryStatus {
		return C.figures_try_Normalizer_finish(n.heap, handle, result)
	})
}

// Close frees the Normalizer, along with any text that it holds. It may be called again.
func (n *Normalizer) Close() {
	n.mutex.Lock()
	defer n.mutex.Unlock()
	n.free()
}

func (n *Normalizer) free() {
	if n.heap != nil {
		C.figures_free_heap(n.heap)
		C.free(unsafe.Pointer(n.heap))
		n.heap = nil
	}
}

// call runs one of the library's functions. One that stops early has lost its heap, so that closes
// the Normalizer.
func (n *Normalizer) call(function func() C.figures_TryStatus) error {
	// The reason that a call stopped is kept by its thread.
	runtime.LockOSThread()
	defer runtime.UnlockOSThread()

	if function() == C.figures_RETURNED {
		return nil
	}
	defer n.free()
	return fmt.Errorf("figures: %s", C.GoString(C.figures_stopped()))
}

func (n *Normalizer) output(function func(*C.figures_Normalizer, *C.figures_OutputOrNotUtf8) C.figures_TryStatus) (Output, error) {
	n.mutex.Lock()
	defer n.mutex.Unlock()
	if n.heap == nil {
		return Output{}, ErrClosed
	}

	var result C.figures_OutputOrNotUtf8
	if err := n.call(func() C.figures_TryStatus { return function(&n.handle, &result) }); err != nil {
		return Output{}, err
	}
	if result.kind != C.figures_OutputOrNotUtf8_ok {
		failure := (*C.figures_NotUtf8)(unsafe.Pointer(&result.anon0))
		return Output{}, &NotUTF8Error{Offset: int64(failure.offset)}
	}

	settled := (*C.figures_Output)(unsafe.Pointer(&result.anon0))
	output := copyOutput(settled)
	return output, n.call(func() C.figures_TryStatus { return C.figures_try_drop_Output(n.heap, settled) })
}

func (n *Normalizer) tableError(problem *C.figures_BadTable) error {
	var message C.figures_Text
	err := n.call(func() C.figures_TryStatus { return C.figures_try_table_message(n.heap, problem, &message) })
	if err != nil {
		return err
	}
	return fmt.Errorf("figures: %s", copyText(message))
}
