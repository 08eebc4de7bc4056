# Notes

## Open questions
- The spec doesn't say how long a phrase can be, and the stone is only so large. A phrase that
  doesn't fit is written in parts, and it's each part that is whole before it dries.
- The spec speaks only of Korean syllables. A phrase with anything else in it but spaces, such as a
  digit, a full stop or a lone letter, is refused, and nothing is silently left out.

## Rules that must always hold
1. Each syllable is split into exactly its own letters.
2. The letters, and the strokes of each letter, are written in their proper sequence.
3. The brush dips only between strokes.
4. The brush never lays down more water than it holds.
5. A new phrase waits until its patch of stone is dry.
6. A phrase is whole before any stroke of it dries, whatever I do to the sun and the breeze.
