package main

import (
	"errors"
	"io"
	"os"
	"strings"
	"testing"
	"testing/iotest"
)

const tablesPath = "testdata/tables.json"

func readFile(t *testing.T, path string) string {
	t.Helper()
	contents, err := os.ReadFile(path)
	if err != nil {
		t.Fatal(err)
	}
	return string(contents)
}

func TestReport(t *testing.T) {
	report := readFile(t, "testdata/report.txt")
	for name, input := range map[string]io.Reader{
		"whole":          iotest.DataErrReader(strings.NewReader(report)),
		"byte at a time": iotest.OneByteReader(strings.NewReader(report)),
	} {
		var text, records strings.Builder
		if err := run(tablesPath, input, &text, &records); err != nil {
			t.Fatal(err)
		}
		if text.String() != readFile(t, "testdata/plain.txt") {
			t.Errorf("%s: got the text\n%s", name, &text)
		}
		if records.String() != readFile(t, "testdata/records.jsonl") {
			t.Errorf("%s: got the records\n%s", name, &records)
		}
	}
}

func TestFailedReadDoesNotEndAFigure(t *testing.T) {
	broken := errors.New("broken")
	var text strings.Builder
	input := io.MultiReader(strings.NewReader("計¥1万"), iotest.ErrReader(broken))
	if err := run(tablesPath, input, &text, io.Discard); err != broken || text.String() != "計" {
		t.Fatalf("got %q, %v", &text, err)
	}
}
