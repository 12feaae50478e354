# Japanese Figure Normalizer
A library for Go programs. It finds amounts and dates in streaming Japanese business text, and rewrites them in one plain form.
