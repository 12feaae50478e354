// Finds amounts and dates in streaming Japanese text, and rewrites them in one plain form.
