# Notes

## Rules that must always hold
1. **A converted amount is the amount that was written,** to the last digit and with its sign, however large it is.
2. **A converted date is the date that was written,** and is one that existed in its era.
3. **Nothing is lost, and nothing changes without a record.** Putting each record's original wording back gives the input, byte for byte.
4. **A figure that's malformed or ambiguous stays as it was,** and is flagged. No part of it is rewritten.
5. **Names are safe.** Numerals with no currency or date beside them are left alone, and an exempt word is never rewritten.
6. **It doesn't matter where the stream is cut.** Any chunks give the same text and the same records, and a figure is held only until its ending is clear.
