# Notes

## Rules that must always hold
1. Saying "can't tell" never rules out a type.
2. If I get one answer wrong, the right type is still shown, as a match or as one answer away.
3. I'm asked the question that best divides the remaining types, and never one about a part that the fragment lacks.
4. A fragment is recorded as exactly the types that fit it, so one that fits several is ambiguous.
5. Every sherd and every gram is counted exactly once, in its own layer, so splitting and joining never change a layer's count or its weight.
6. However I've corrected, split and joined a tray's bags, adding that tray again adds nothing.
7. Revising the type table requeues every fragment whose matches change, and no other, and keeps my answers.
8. Work that the screen shows as done is on the disk. Each change, such as a split, a join or a pick, is saved whole or not at all, and however fast I type, I'm told if it couldn't be.
9. A tray or a command line that's refused changes nothing in the dig.
10. Backspace and `a` act on the answer that the screen highlights. So if I answer a new question and press Backspace straight away, the fragment has just the answers that it had before.
11. A join never overrides something that I said I saw.
12. A pick changes only the answer against that type, and no other fragment.
13. A blank cell or a placeholder in the (needs) or (question) row gives me just the questions that an empty one would, and never refuses a table.
14. While I answer, I can read the whole tag of the fragment in hand, up to 76 columns.
15. Each fragment's lists of types start at the top.

## Other rules
**Questions and answers**
- Every choice in a column is offered, even one that no remaining type has, so that the list doesn't lead her. A page has fewer than nine if they wrap, and is the same on a screen of any size, so that the keys stay the same.
- Questions that tie on their worst answer are compared on the next worst, and so on. After that, the leftmost column wins.
- Changing her answer about a part to anything but "yes" removes her answers that need that part. Taking it back removes only those that she gave after it. A first "no rim" leaves an earlier answer whose column has since come to need a rim, since she really saw that feature.
- "None of these" rules out only the values that were offered at the time, so a type with a value that's added later can match. A question about a part doesn't offer it.
- An answer to a column that has left the table, or about a part that no column needs, stays in her list until she takes it back. It rules out nothing, and holds back no question.
- Passing over a question with Esc, or putting a revised table in force, highlights the last answer.
- Keys typed in a quick burst do the same as keys typed slowly. A digit that isn't offered does nothing.

**The queue and records**
- The queue is in the order that fragments were added. A requeued one keeps its place, and is totalled as waiting until she records it.
- Changing a recorded fragment's answers puts it back in the queue, unless it's by a pick. Changing its tag doesn't.
- A column that's added after a fragment was recorded isn't asked about, even if it would settle an ambiguous one, until she opens it and presses `c`. So a pick on a reopened fragment records it at once.
- When a pick ends as ambiguous, the message names all the types, or just counts them if it would pass two rows of 80 columns.

**Forms, splits and joins**
- When a new or corrected tag is refused, the focus goes to the label if that's empty, or else to the weight if that is. Otherwise it stays where it was.
- A label is free again once it has been corrected, or its fragment has been joined to another or removed. So `x` may suggest it, and `n` takes it, even with the rest of the old tag.
- The hint for `x` is left out for a single sherd, but the key still says why it can't be split.
- In a join, two answers of "none of these" are the same if they rule out the same values, in any order. An answer to a column that has left the table has to be matched too.

**Tables, trays and totals**
- Labels, layers, traits, parts and values are compared without regard to capitals. A type is known by its exact name, so renaming one requeues its fragments.
- A table with a mistake, or with no types or no traits, is refused whole. At `r`, the old one stays in force.
- An empty column is ignored even before the types' names, but it still counts in a message's column number.
- In the rule for ditto marks, a space is anything that's trimmed from a cell, such as a no-break space, and a lone CR is a line break. The row is numbered as a spreadsheet would, so an earlier cell of two lines counts once.
- An ambiguous fragment's weight goes whole on the line for its set of types, such as "A / B", and is never shared out among them. There, a name that has " / " in it is bracketed, as in "(18 / 31) / 37".
- `--totals` puts a `'` before a name that a spreadsheet would run as a formula, such as the layer "+". The screen doesn't.

**Failed saves and exit codes**
- A change that can't be saved is undone on the disk too, and its form stays open as she typed it. If the disk fails that as well, she's told that the file may have the change, which lasts until the next save, even if another change fails meanwhile.
- While another message is shown, the warning of a failed save is above it, cut to one row. On the fullest screen, the two may cut the question short until the next key.
- Repeating an answer, or accepting a tag as it was, is no change, so it leaves that warning on the screen.
- Standard error gives the cause of the run's last failed save, even if a signal such as SIGTERM ended it.
- The exit code is 1 for a problem with a file or the terminal, 2 for a wrong command line, such as a repeated `--add`, and 130 after Ctrl-C. If `--add` only fails to print, the tray stays queued, and the error says so.
