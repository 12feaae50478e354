package figures

import (
	"fmt"
	"math/big"
	"math/rand"
	"strings"
	"testing"
)

// Go's big numbers check the library's arithmetic.
func TestAmountsAgreeWithBigNumbers(t *testing.T) {
	units := []string{"", "万", "億", "兆", "京", "垓", "𥝱", "穣", "溝", "澗", "正", "載", "極"}
	random := rand.New(rand.NewSource(1))
	n := newNormalizer(t)
	for round := 0; round < 5000; round++ {
		text, sum := "△", new(big.Int)
		for i := random.Intn(len(units)); i >= 0; i-- {
			group := int64(0)
			if text == "△" || random.Intn(2) == 0 {
				group = 1 + random.Int63n(9999)
				text += fmt.Sprint(group, units[i])
			}
			sum.Mul(sum, big.NewInt(10000)).Sub(sum, big.NewInt(group))
		}

		got := normalize(t, n, text+"円", 1+random.Intn(20))
		if got.Text != sum.String()+"円" || got.Records[0].Amount.Value != sum.String() {
			t.Fatalf("%s円 became %s", text, got.Text)
		}
	}
}

// These would take hours if each small chunk had the held text scanned or copied again.
func TestLongFiguresInSmallChunks(t *testing.T) {
	const size = 1_000_000
	nines, spaces := strings.Repeat("9", size), strings.Repeat(" ", size)
	list := strings.Repeat("1、", size/2) + "1円"
	triangles := strings.Repeat("△", size/2)
	cells := "△" + strings.Repeat("\t ", size/2) + "1万円"
	pairs := strings.Repeat("1及び", size/4) + "1円"
	unclearRow := strings.Repeat("1 USD ", size/6) + "1"
	parted := "1,234" + spaces + strings.Repeat("\n", size) + "百万円の"
	scaled := "1.5" + spaces + "million" + spaces + "USD" + spaces
	loose := strings.Repeat("ドル ", size/3) + spaces + "¥1万"
	bracketed := "1万円(" + spaces + "ドル" + spaces + ")"
	wrapped := nines + "\n" + nines + "万円、" + nines + "千\n円"
	fiscal := nines + "年度" + strings.Repeat("1、", size/2) + "1年度"
	footnote := "2 百万円単" + spaces + "位"
	eraFirst := strings.Join([]string{"令和", "5", "（", "2023", "）", "年", "4月"}, spaces)
	westernFirst := strings.Join([]string{"2023", "年", "（", "令和", "5", "年", "）", ""}, spaces)
	longYears := "令和5（" + nines + "）年、2023（令和" + nines + "）年" + strings.Repeat("令和5（2023（", size/8)

	n := newNormalizer(t)
	for name, texts := range map[string][2]string{
		"digits":      {"計" + nines + "億1円", "計" + nines + "00000001円"},
		"commas":      {"1" + strings.Repeat(",000", size/4) + "円", "1" + strings.Repeat("000", size/4) + "円"},
		"spaces":      {"△" + spaces + nines + spaces + "円" + spaces, "-" + nines + "円" + spaces},
		"no currency": {nines + spaces, nines + spaces},
		"year":        {"令和" + nines + "年" + nines + "月", "令和" + nines + "年" + nines + "月"},
		"list":        {list, list},
		"signs":       {triangles, triangles},
		"cells":       {cells, cells},
		"pairs":       {"¥" + pairs, "¥" + pairs},
		"parted":      {parted, parted},
		"scaled":      {scaled, scaled},
		"loose word":  {loose, loose},
		"bracketed":   {bracketed, bracketed},
		"wrapped":     {wrapped, wrapped},
		"fiscal":      {fiscal, fiscal},
		"era first":   {eraFirst, "2023年4月"},
		"era second":  {westernFirst, "2023年" + spaces},
		"long years":  {longYears, longYears},
		"footnote":    {footnote, footnote},
		"prefix row":  {strings.Repeat("USD 1 ", size/6), strings.Repeat("USD1 ", size/6)},
		"suffix row":  {strings.Repeat("1 USD ", size/6), strings.Repeat("1USD ", size/6)},
		"unclear row": {unclearRow, unclearRow},
		"wide row":    {"USD 1 USD" + spaces + nines + spaces + "USD 2", "USD1 USD" + nines + spaces + "USD2"},
	} {
		if got := normalize(t, n, texts[0], 4); got.Text != texts[1] {
			t.Errorf("%s: the text is wrong, and has %d bytes", name, len(got.Text))
		}
	}
}

// So would these if a cell, or the table's marked columns, were read or copied again.
func TestLongTablesInSmallChunks(t *testing.T) {
	const size = 1_000_000
	const heading = "（単位：千円）\n"
	repeat := strings.Repeat
	nines, spaces, tabs := repeat("9", size), repeat(" ", size), repeat("\t", size)
	padded := "（" + spaces + "単位" + spaces + "：" + spaces + "千" + spaces + "円" + spaces + "）" + tabs + repeat("\n", size)

	n := newNormalizer(t)
	for name, c := range map[string]struct {
		text, plain string // The text is unchanged if plain is empty.
		records     int
	}{
		"rows":         {heading + repeat("甲\t1\r\n", size/5), heading + repeat("甲\t1000円\r\n", size/5), 1 + size/5},
		"columns":      {heading + repeat("\t1", size/2), heading + repeat("\t1000円", size/2), 1 + size/2},
		"marks":        {heading + repeat("\t率", size/4) + "\n" + repeat("\t1", size/4), "", 1 + size/4},
		"digits":       {heading + "\t△" + spaces + nines + spaces, heading + "\t-" + nines + "000円" + spaces, 2},
		"heading":      {padded + "\t1", padded + "\t1000円", 2},
		"near one":     {"単位" + spaces + "：" + spaces + "千万" + spaces + "円" + spaces + "、％\n\t1", "", 1},
		"headings":     {repeat(heading, size/8), "", size / 8},
		"unclear":      {heading + "\t" + repeat("(1) ", size/4), "", 2},
		"wording":      {heading + "\t" + repeat("(1) ", size/4) + "注\t1", heading + "\t" + repeat("(1) ", size/4) + "注\t1000円", 2},
		"stops":        {heading + "\t" + repeat("※。", size/2) + "1", "", 2},
		"minuses":      {heading + "\t" + repeat("マイナスΔー", size/6) + "1", "", 2},
		"brackets":     {heading + repeat("(", size) + spaces + "ドル" + spaces + ")\t1", "", 2},
		"sign":         {heading + "¥△" + tabs + nines + repeat("※1", size/2), "", 3},
		"lone unit":    {heading + "(千万円" + spaces + ")\t1", "", 3},
		"prefix":       {heading + "\t△" + spaces + "USD" + spaces + nines + spaces, "", 2},
		"prefixes":     {heading + repeat("\t¥1", size/3), "", 1 + size/3},
		"prefix stops": {heading + "\t" + repeat("※。", size/4) + "USD" + repeat("。", size/2) + "1\t" + repeat("USD。", size/4), "", 2},
		"prefix units": {heading + "(" + spaces + "USD" + spaces + "百万" + spaces + ")\t千" + spaces + "¥" + spaces + "\t1", "", 4},
		"spaced lead":  {strings.Join([]string{"金", "額", "単", "位：円\n\t1"}, spaces), strings.Join([]string{"金", "額", "単", "位：円\n\t1円"}, spaces), 1},
		"spaced label": {heading + repeat("数 ", size/2) + spaces + "量" + spaces + "\t1", "", 2},
	} {
		if c.plain == "" {
			c.plain = c.text
		}
		if got := normalize(t, n, c.text, 4); got.Text != c.plain || len(got.Records) != c.records {
			t.Errorf("%s: got %d bytes and %d records", name, len(got.Text), len(got.Records))
		}
	}
}

const (
	line      = "令和５年４月１日、千代田区の三菱商事は当期の売上高を１２億３，４５６万円と発表しました。\n"
	plainLine = "2023年4月1日、千代田区の三菱商事は当期の売上高を1234560000円と発表しました。\n"
)

func TestLongStream(t *testing.T) {
	const lines = 200_000
	got := normalize(t, newNormalizer(t), strings.Repeat(line, lines), 64<<10)
	if got.Text != strings.Repeat(plainLine, lines) || len(got.Records) != 2*lines {
		t.Fatalf("got %d bytes and %d records", len(got.Text), len(got.Records))
	}

	last := got.Records[2*lines-2]
	if last.InputOffset != int64(len(line)*(lines-1)) || last.OutputOffset != int64(len(plainLine)*(lines-1)) {
		t.Fatalf("got %+v", last)
	}
}

func BenchmarkPush(b *testing.B) {
	n := newNormalizer(b)
	chunk := []byte(strings.Repeat(line, 500))
	b.SetBytes(int64(len(chunk)))
	for i := 0; i < b.N; i++ {
		if _, err := n.Push(chunk); err != nil {
			b.Fatal(err)
		}
	}
}
