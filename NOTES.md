# Notes

## Open questions
- **A revision that leaves a fragment's matches alone doesn't requeue it,** even if a new column could now settle an ambiguous fragment. SPEC.md only asks for those whose matches change. She can open such a fragment from the list and answer the new question.
- **SPEC.md doesn't say where an ambiguous fragment's weight goes.** It goes whole into a row for its set of types, such as "A / B", and is never shared out among them.
- **SPEC.md doesn't say what "best divides" means.** Here it's the question whose least helpful answer leaves the fewest types.

## Rules that must always hold
1. Saying "can't tell" never rules out a type.
2. If I get one answer wrong, the right type is still shown, as a match or as one answer away.
3. I'm asked the question that best divides the remaining types, and never one about a part that the fragment lacks.
4. A fragment is recorded as exactly the types that fit it, so one that fits several is ambiguous.
5. Every fragment and every gram is counted exactly once, in its own layer.
6. Revising the type table requeues every fragment whose matches change, and no other, and keeps my answers.
7. Work that the screen shows as done is on the disk.
