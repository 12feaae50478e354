// Normalize rewrites the figures in standard input, and writes the text to standard output. It
// writes each record to standard error, as a line of JSON. If the tables have label words, it
// also converts the cells under a heading such as （単位：百万円）.
//
//	normalize TABLES.json < report.txt > plain.txt 2> records.jsonl
package main

import (
	"bufio"
	"encoding/json"
	"fmt"
	"io"
	"os"

	"figures"
)

func main() {
	if len(os.Args) != 2 {
		fmt.Fprintln(os.Stderr, "usage: normalize TABLES.json < report.txt")
		os.Exit(2)
	}
	if err := run(os.Args[1], os.Stdin, os.Stdout, os.Stderr); err != nil {
		fmt.Fprintln(os.Stderr, err)
		os.Exit(1)
	}
}

func run(tablesPath string, input io.Reader, text, records io.Writer) error {
	tables, err := readTables(tablesPath)
	if err != nil {
		return err
	}
	normalizer, err := figures.New(tables)
	if err != nil {
		return err
	}
	defer normalizer.Close()

	chunk := make([]byte, 64<<10)
	for {
		size, readErr := input.Read(chunk)
		output, err := normalizer.Push(chunk[:size])
		if err != nil {
			return err
		}
		if err := write(output, text, records); err != nil {
			return err
		}
		if readErr == io.EOF {
			break
		}
		if readErr != nil {
			return readErr
		}
	}

	output, err := normalizer.Finish()
	if err != nil {
		return err
	}
	return write(output, text, records)
}

func readTables(path string) (figures.Tables, error) {
	var tables figures.Tables
	file, err := os.Open(path)
	if err != nil {
		return tables, err
	}
	defer file.Close()

	// A misspelled key would otherwise leave a table empty without a word.
	decoder := json.NewDecoder(file)
	decoder.DisallowUnknownFields()
	if err := decoder.Decode(&tables); err != nil {
		return tables, fmt.Errorf("%s: %w", path, err)
	}
	return tables, nil
}

func write(output figures.Output, text, records io.Writer) error {
	if _, err := io.WriteString(text, output.Text); err != nil {
		return err
	}

	buffered := bufio.NewWriter(records)
	encoder := json.NewEncoder(buffered)
	for _, record := range output.Records {
		if err := encoder.Encode(record); err != nil {
			return err
		}
	}
	return buffered.Flush()
}
