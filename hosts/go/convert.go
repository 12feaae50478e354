package figures

// Converts between Go's values and the library's.

// #include "lib/figures.h"
import "C"

import (
	"fmt"
	"runtime"
	"strings"
	"unicode/utf8"
	"unsafe"
)

var positions = map[Position]C.figures_Position{
	Prefix:     C.figures_Position_prefix,
	Suffix:     C.figures_Position_suffix,
	Hundredths: C.figures_Position_hundredths,
}

// A lender builds values that point into Go's memory, and pins that memory until Unpin. It notes
// in err anything that the library couldn't be given.
type lender struct {
	runtime.Pinner
	err error
}

func (l *lender) tables(tables Tables) C.figures_Tables {
	var lent C.figures_Tables
	lent.eras.data, lent.eras.size = lendList(l, tables.Eras, l.era)
	lent.currencies.data, lent.currencies.size = lendList(l, tables.Currencies, l.currency)
	lent.exempt_words.data, lent.exempt_words.size = lendList(l, tables.ExemptWords, l.text)
	lent.label_words.data, lent.label_words.size = lendList(l, tables.LabelWords, l.text)
	return lent
}

func (l *lender) era(era Era) C.figures_Era {
	return C.figures_Era{name: l.text(era.Name), first_day: l.text(era.FirstDay), last_day: l.text(era.LastDay)}
}

func (l *lender) currency(currency Currency) C.figures_Currency {
	position, isKnown := positions[currency.Position]
	if !isKnown {
		l.err = fmt.Errorf("figures: %q has the unknown position %q", currency.Word, currency.Position)
	}
	return C.figures_Currency{word: l.text(currency.Word), code: l.text(currency.Code), position: position}
}

func (l *lender) text(text string) C.figures_Text {
	if !utf8.ValidString(text) {
		l.err = fmt.Errorf("figures: %q isn't valid UTF-8", text)
	}
	data, size := lendList(l, []byte(text), func(b byte) C.char { return C.char(b) })
	return C.figures_Text{data: data, size: size}
}

func lendList[Item, Lent any](l *lender, items []Item, lend func(Item) Lent) (*Lent, C.size_t) {
	if len(items) == 0 {
		return nil, 0
	}
	lent := make([]Lent, len(items))
	for i, item := range items {
		lent[i] = lend(item)
	}
	l.Pin(&lent[0])
	return &lent[0], C.size_t(len(lent))
}

func copyString(data *C.char, size C.size_t) string {
	if size == 0 {
		return ""
	}
	return strings.Clone(unsafe.String((*byte)(unsafe.Pointer(data)), size))
}

func copyText(text C.figures_Text) string { return copyString(text.data, text.size) }

func copyOutput(output *C.figures_Output) Output {
	copied := Output{Text: copyText(output.text)}
	if output.records.size > 0 {
		records := unsafe.Slice(output.records.data, output.records.size)
		copied.Records = make([]Record, len(records))
		for i := range records {
			copied.Records[i] = copyRecord(&records[i])
		}
	}
	return copied
}

func copyRecord(record *C.figures_Record) Record {
	copied := Record{
		InputOffset:  int64(record.offsets.input),
		OutputOffset: int64(record.offsets.output),
		Original:     copyText(record.original),
		Replacement:  copyText(record.replacement),
	}
	if heading := &record.heading; heading.is_some {
		copied.Heading = &Heading{Unit: copyText(heading.value.unit), InputOffset: int64(heading.value.offset)}
	}

	outcome := unsafe.Pointer(&record.outcome.anon0)
	switch record.outcome.kind {
	case C.figures_Outcome_amount:
		amount := (*C.figures_Amount)(outcome)
		copied.Amount = &Amount{Value: copyText(amount.value), Currency: copyText(amount.currency)}
	case C.figures_Outcome_date:
		date := (*C.figures_Date)(outcome)
		copied.Date = &Date{Year: orZero(date.year), Month: orZero(date.month), Day: orZero(date.day)}
	case C.figures_Outcome_flagged:
		name := C.figures_flag_name(*(*C.figures_Flag)(outcome))
		copied.Flag = copyString(name.data, name.size)
	default:
		panic("figures: the library is newer than this package")
	}
	return copied
}

func orZero(number C.figures_IntOrNone) int {
	if !number.is_some {
		return 0
	}
	return int(number.value)
}
