package figures

import (
	"errors"
	"reflect"
	"strings"
	"sync"
	"testing"
)

var testTables = Tables{
	Eras:        []Era{{"平成", "1989-01-08", "2019-04-30"}, {"令和", "2019-05-01", ""}},
	Currencies:  []Currency{{"¥", "JPY", Prefix}, {"円", "JPY", Suffix}, {"ドル", "USD", Suffix}, {"銭", "JPY", Hundredths}, {"USD", "USD", Prefix}, {"USD", "USD", Suffix}},
	ExemptWords: []string{"百円ショップ"},
	LabelWords:  []string{"率", "数量"},
}

func newNormalizer(t testing.TB) *Normalizer {
	t.Helper()
	n, err := New(testTables)
	if err != nil {
		t.Fatal(err)
	}
	t.Cleanup(n.Close)
	return n
}

func normalize(t testing.TB, n *Normalizer, text string, chunkSize int) Output {
	t.Helper()
	var all strings.Builder
	var records []Record
	keep := func(output Output, err error) {
		if err != nil {
			t.Error(err)
		}
		all.WriteString(output.Text)
		records = append(records, output.Records...)
	}

	for at := 0; at < len(text); at += chunkSize {
		keep(n.Push([]byte(text[at:min(at+chunkSize, len(text))])))
	}
	keep(n.Push(nil))
	keep(n.Finish())
	return Output{all.String(), records}
}

func TestRecords(t *testing.T) {
	const text = "三菱は１．５億ドル、3〜5万円、¥百、平成元年二月"
	want := Output{"三菱は150000000ドル、3〜5万円、¥100、1989年2月", []Record{
		{InputOffset: 9, OutputOffset: 9, Original: "１．５億ドル", Replacement: "150000000ドル", Amount: &Amount{"150000000", "USD"}},
		{InputOffset: 30, OutputOffset: 27, Original: "3〜5万円", Replacement: "3〜5万円", Flag: "range"},
		{InputOffset: 44, OutputOffset: 41, Original: "¥百", Replacement: "¥100", Amount: &Amount{"100", "JPY"}},
		{InputOffset: 52, OutputOffset: 49, Original: "平成元年二月", Replacement: "1989年2月", Date: &Date{1989, 2, 0}},
	}}

	n := newNormalizer(t)
	for chunkSize := 1; chunkSize <= len(text); chunkSize++ {
		if got := normalize(t, n, text, chunkSize); !reflect.DeepEqual(got, want) {
			t.Fatalf("in chunks of %d: got %+v", chunkSize, got)
		}
	}
}

func TestYearsWrittenBothWays(t *testing.T) {
	const text = "令和5（2023）年4月1日と2023年（令和4年）"
	want := Output{"2023年4月1日と2023年（令和4年）", []Record{
		{Original: "令和5（2023）年4月1日", Replacement: "2023年4月1日", Date: &Date{2023, 4, 1}},
		{InputOffset: 31, OutputOffset: 18, Original: "2023年（令和4年）", Replacement: "2023年（令和4年）", Flag: "no_such_date"},
	}}

	n := newNormalizer(t)
	for chunkSize := 1; chunkSize <= len(text); chunkSize++ {
		if got := normalize(t, n, text, chunkSize); !reflect.DeepEqual(got, want) {
			t.Fatalf("in chunks of %d: got %+v", chunkSize, got)
		}
	}
}

func TestTableRecords(t *testing.T) {
	const text = "計1万円\n（単位：百万円）\n損益\t△ 58\t(3)\n利益率\t1.5"
	want := Output{"計10000円\n（単位：百万円）\n損益\t-58000000円\t(3)\n利益率\t1.5", []Record{
		{InputOffset: 3, OutputOffset: 3, Original: "1万円", Replacement: "10000円", Amount: &Amount{"10000", "JPY"}},
		{InputOffset: 23, OutputOffset: 24, Original: "百万円", Replacement: "百万円", Flag: "unit_heading"},
		{InputOffset: 43, OutputOffset: 44, Original: "△ 58", Replacement: "-58000000円", Amount: &Amount{"-58000000", "JPY"}, Heading: &Heading{"百万円", 23}},
		{InputOffset: 50, OutputOffset: 57, Original: "(3)", Replacement: "(3)", Flag: "unclear_cell"},
		{InputOffset: 64, OutputOffset: 71, Original: "1.5", Replacement: "1.5", Flag: "other_unit"},
	}}

	n := newNormalizer(t)
	for chunkSize := 1; chunkSize <= len(text); chunkSize++ {
		if got := normalize(t, n, text, chunkSize); !reflect.DeepEqual(got, want) {
			t.Fatalf("in chunks of %d: got %+v", chunkSize, got)
		}
	}
}

// The import service acts on these names, which the README lists.
func TestEachFlagHasItsName(t *testing.T) {
	n, err := New(Tables{
		Eras:        append([]Era{{"明治", "1868-01-25", "1912-07-29"}}, testTables.Eras...),
		Currencies:  testTables.Currencies,
		ExemptWords: []string{"均一"},
	})
	if err != nil {
		t.Fatal(err)
	}
	defer n.Close()

	for text, flag := range map[string]string{
		"1,23円":      "malformed_number",
		"3〜5万円":      "range",
		"数百万円":       "vague_number",
		"1 234円":     "unclear_edge",
		"▼5万円":       "unclear_sign",
		"(単位：百万円)":   "unit_heading",
		"¥5ドル":       "two_currencies",
		"2023年2月29日": "no_such_date",
		"令和元年4月":     "outside_era",
		"23年4月":      "missing_era",
		"平成30年間":     "span_of_years",
		"明治5年12月2日":  "lunar_calendar",
		"均一百円":       "overlaps_exempt_word",
	} {
		got := normalize(t, n, text, 2)
		if got.Text != text || len(got.Records) != 1 {
			t.Fatalf("%s: got %+v", text, got)
		}
		if record := got.Records[0]; record.Flag != flag || record.Amount != nil || record.Date != nil {
			t.Errorf("%s: got %+v, want %s", text, record, flag)
		}
	}
}

func TestEachTableIsUsed(t *testing.T) {
	got := normalize(t, newNormalizer(t), "令和2年、百円ショップで百円5銭", 4).Text
	if got != "2020年、百円ショップで100.05円" {
		t.Fatalf("got %q", got)
	}
}

func TestBadTables(t *testing.T) {
	for want, tables := range map[string]Tables{
		`"" can't be used`:          {Currencies: []Currency{{"", "JPY", Suffix}}},
		`"率 " can't be used`:        {LabelWords: []string{"率 "}},
		`"¥" is given two`:          {Currencies: []Currency{{"¥", "JPY", Prefix}, {"¥", "CNY", Prefix}}},
		`unknown position "middle"`: {Currencies: []Currency{{"円", "JPY", "middle"}}},
		`the days of "令和"`:          {Eras: []Era{{"令和", "2019-05-01", "2019-04-30"}}},
		"UTF-8":                     {Currencies: []Currency{{"\x89\x7e", "JPY", Suffix}}},
	} {
		if _, err := New(tables); err == nil || !strings.Contains(err.Error(), want) {
			t.Errorf("got %v, want %s", err, want)
		}
	}
}

func TestBadChunkIsRefused(t *testing.T) {
	n := newNormalizer(t)
	var notUTF8 *NotUTF8Error
	if _, err := n.Push([]byte("ab\xffc")); !errors.As(err, &notUTF8) || notUTF8.Offset != 2 {
		t.Fatalf("got %v", err)
	}
	if got := normalize(t, n, "1万円", 9).Text; got != "10000円" {
		t.Fatalf("got %q", got)
	}
}

func TestClosed(t *testing.T) {
	n := newNormalizer(t)
	n.Close()
	if _, err := n.Push([]byte("a")); err != ErrClosed {
		t.Fatalf("got %v", err)
	}
}

// Each goroutine has a stream of its own, and also pushes whole lines to one that they all share.
func TestGoroutines(t *testing.T) {
	shared := newNormalizer(t)
	var group sync.WaitGroup
	for i := 0; i < 8; i++ {
		own := newNormalizer(t)
		group.Add(1)
		go func() {
			defer group.Done()
			for round := 0; round < 500; round++ {
				if got := normalize(t, own, "計二億円", 2).Text; got != "計200000000円" {
					t.Errorf("got %q", got)
				}
				if got, err := shared.Push([]byte("計3万円\n")); err != nil || got.Text != "計30000円\n" {
					t.Errorf("got %q, %v", got.Text, err)
				}
			}
		}()
	}
	group.Wait()
}
