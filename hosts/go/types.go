package figures

import "fmt"

// Tables say which words give a numeral its meaning. Full-width and half-width letters, digits and
// signs match each other.
type Tables struct {
	Eras       []Era      `json:"eras"`
	Currencies []Currency `json:"currencies"`
	// ExemptWords are never rewritten, even if they look like figures, as 百円ショップ does.
	ExemptWords []string `json:"exempt_words"`
	// LabelWords mark a count or a rate in a report's table, as 率 does. While there are none, no
	// table's cells are read by its heading.
	LabelWords []string `json:"label_words"`
}

// Era is one way to write an era, such as 平成 or H. The days are written as "1989-01-08". With no
// LastDay, the era's years may be counted on without end.
type Era struct {
	Name     string `json:"name"`
	FirstDay string `json:"first_day"`
	LastDay  string `json:"last_day,omitempty"`
}

// Currency is one way to write a currency. Code is what records call it, such as "JPY".
type Currency struct {
	Word     string   `json:"word"`
	Code     string   `json:"code"`
	Position Position `json:"position"`
}

// Position says where a currency's word stands.
type Position string

const (
	Prefix     Position = "prefix"     // As in ¥100.
	Suffix     Position = "suffix"     // As in 100円.
	Hundredths Position = "hundredths" // As 銭 is in 123円45銭.
)

// Output is the next stretch of normalized text, and the records for it, in order.
type Output struct {
	Text    string
	Records []Record
}

// Record describes a figure that was rewritten or flagged. Exactly one of Amount, Date and Flag
// is set. The offsets count bytes from the start of the stream's input and of its output.
type Record struct {
	InputOffset  int64  `json:"input_offset"`
	OutputOffset int64  `json:"output_offset"`
	Original     string `json:"original"`
	Replacement  string `json:"replacement"`

	Amount *Amount `json:"amount,omitempty"`
	Date   *Date   `json:"date,omitempty"`
	Flag   string  `json:"flag,omitempty"` // Why it was left as it was, such as "range".

	// Heading is set if the Amount is a table's cell, which takes its unit from there.
	Heading *Heading `json:"heading,omitempty"`
}

// Heading gives the unit in a table's heading as it was written, such as "百万円", and where that
// unit begins in the stream's input.
type Heading struct {
	Unit        string `json:"unit"`
	InputOffset int64  `json:"input_offset"`
}

// Amount has an exact decimal Value, such as "-1234.50", which big.Rat's SetString can read.
type Amount struct {
	Value    string `json:"value"`
	Currency string `json:"currency"`
}

// Date is a Gregorian date. A field that wasn't written is 0.
type Date struct {
	Year  int `json:"year,omitempty"`
	Month int `json:"month,omitempty"`
	Day   int `json:"day,omitempty"`
}

// NotUTF8Error gives the offset in the stream of the first byte that isn't valid UTF-8.
type NotUTF8Error struct{ Offset int64 }

func (e *NotUTF8Error) Error() string {
	return fmt.Sprintf("figures: the text isn't valid UTF-8 at byte %d", e.Offset)
}
