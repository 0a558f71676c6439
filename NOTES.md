# Notes

## Open questions about the spec
- **Is what's made from a single-use input single-use too?** The spec doesn't say. We take the safer
  answer, which is yes, since a generic component can hand the input straight back.
- **Does a function that's called twice count as one path?** We say that it does. So a wiring never
  mentions a single-use input inside a function that it builds.

## Rules that must always hold
1. Every wiring that I get has the type that I asked for, and the included checker agrees.
2. No wiring consumes one of my single-use inputs twice, whichever way its cases go.
3. Smaller wirings come first, and no smaller one is passed over.
4. I never get two wirings that differ only in the names of their variables.
5. If there's no wiring, I'm told which types are missing, and they really are.
6. A search always ends, and tells me if a limit cut it short.
