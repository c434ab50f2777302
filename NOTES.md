# Notes

## Rules that must always hold
1. Saying "can't tell" never rules out a type.
2. If I get one answer wrong, the right type is still shown, as a match or as one answer away.
3. I'm asked the question that best divides the remaining types, and never one about a part that the fragment lacks.
4. A fragment is recorded as exactly the types that fit it, so one that fits several is ambiguous.
5. Every sherd and every gram is counted exactly once, in its own layer.
6. Revising the type table requeues every fragment whose matches change, and no other, and keeps my answers.
7. Work that the screen shows as done is on the disk.
8. If I answer a new question and press Backspace straight away, the fragment has just the answers that it had before.
9. Backspace and `a` act on the answer that the screen highlights.
10. A cell that counts as blank in the (needs) or (question) row gives me just the questions that an empty one would, and never refuses a table.
11. While I answer, I can read the whole tag of the fragment in hand, up to 76 columns.
12. Each fragment's lists of types start at the top.
13. Splitting and joining never change a layer's count of sherds or its weight, and each is saved whole or not at all.
14. A join never overrides something that I said I saw.
15. However I've corrected, split and joined a tray's bags, adding that tray again adds nothing.
16. A pick changes only the answer against that type, and no other bag.
17. A pick is saved whole or not at all.
18. However fast I type, I'm told if a change couldn't be saved.
19. A tray or a command line that's refused changes nothing in the dig.

## Other rules
- Every choice in a column is offered, even one that no remaining type has, so that the list doesn't lead her and the keys stay the same.
- A page has up to nine choices, or fewer if they wrap. The pages are the same on a screen of any size.
- The best question is the one whose least helpful answer leaves the fewest types.
- Questions that tie on their worst answer are compared on the next worst, and so on. After that, the leftmost column wins.
- When nothing matches, the questions go on to divide the types that are one answer away.
- Just while the screen says "No type fits every answer.", the first nine types that are one answer away are numbered, whether the bag is waiting, requeued or recorded. A number picks its type, and any other digit does nothing.
- A pick makes the answer against that type its value, or "can't tell" if it has several, in the same place in her list. It records the bag, says as what, and brings up the next in the queue.
- A pick on a reopened bag records it at once, even if a column that was added since would tell the picked type from another. She can open it again and press `c`.
- If other types fit the corrected answers too, a pick records the bag as ambiguous, by rule 4. The message names them all, or just counts them if it would pass two rows of 80 columns.
- She's asked whether there's a rim, or any other part, only when the best question needs it. "Can't tell" skips that part's questions, as "no" does.
- Changing her answer about a part to anything but "yes" removes her answers that need that part. Taking it back removes only those that she gave after it.
- A first "no rim" leaves an earlier answer whose column has since come to need a rim. She really saw that feature, so it counts until she takes it back.
- "None of these" rules out only the values that were offered at the time, so a type with a value that's added later can match.
- Keys typed in a quick burst do the same as keys typed slowly.
- Passing over a question with Esc, or putting a revised table in force, highlights the last answer.
- Changing a recorded fragment's answers puts it back in the queue, unless it's by a pick. Changing its tag doesn't.
- The queue is in the order that fragments were added, and a requeued one keeps its place.
- A revision that leaves a fragment's matches alone doesn't requeue it, even if a new column could now settle an ambiguous one. She can open it from the list and press `c`.
- A requeued fragment stays in the queue until she records it. Until then it's totalled as waiting.
- Putting the old table back restores no record. It's a revision like any other, and only she records a fragment.
- Labels, layers, traits, parts and values are compared without regard to capitals. A type is known by its exact name, so renaming one requeues its fragments.
- An answer to a column that has left the table is kept, and rules out nothing.
- An answer about a part that no column needs, such as "Has -: no", stays in her list until she takes it back, and holds back no question.
- A table with a mistake, or with no types or no traits, is refused whole. At `r`, the old one stays in force.
- An empty column is ignored even before the types' names, but it still counts in a message's column number.
- In the rule for ditto marks, a space is anything that's trimmed from a cell, such as a no-break space, and a lone CR is a line break. The row is numbered as a spreadsheet would, so an earlier cell of two lines counts once.
- A `types.csv` that's a link leading out of the dig's folder is refused.
- A fragment is a bag of 1 to 999999 sherds. A count is in digits alone, and is 1 if it's blank or was never saved. The totals count sherds, but the title bar and messages count bags.
- A split needs an unused label, leaves at least one sherd, and takes at most the bag's weight. The old bag keeps all else. The new one has its layer and answers, is waiting, stands just before it and comes up at once.
- A join needs another bag in the same layer, with every answer that the one in hand has, apart from "can't tell". That bag gains the count and the weight, unless a sum would be too large to enter, and keeps all else.
- In a join, two answers of "none of these" are the same if they rule out the same values, in any order. An answer to a column that has left the table has to be matched too.
- The hint for `x` is left out for a single sherd, but the key still says why it can't be split.
- A label is free again once it has been corrected, or its bag has been joined to another or removed. So `x` may suggest it, and `n` takes it, even with the rest of the old tag.
- No two fragments in a dig have the same label. A tray's row is left out if it's exactly a bag's tag, count included, or the tag that a bag had just before a correction, a split or a join, while any bag that came of that one is in the dig. Any other clash or mistake refuses the whole tray.
- An ambiguous fragment's weight goes whole on the line for its set of types, such as "A / B", and is never shared out among them. There, a name that has " / " in it is bracketed, as in "(18 / 31) / 37".
- A weight is in grams, with at most two decimal places after a point or a comma. It may be 0.
- A change that can't be saved is undone, on the disk too, and she's told. Its form stays open as she typed it. If the disk fails that as well, she's told that the file may have the change, which lasts until the next save, even if another change fails meanwhile.
- While another message is shown, the warning of a failed save is above it, cut to one row. On the fullest screen, the two may cut the question short until the next key.
- Repeating an answer, or accepting a tag as it was, is no change, so it leaves that warning on the screen.
- Standard error gives the cause of the run's last failed save, even if a signal such as SIGTERM ended it.
- One run at a time may change a dig. `--totals` can run beside it, and changes nothing.
- `--totals` prints layer 1.10 and type 3-4 as they are, though a spreadsheet may take them for 1.1 and a date.
- `--totals` puts a `'` before a name that a spreadsheet would run as a formula, such as the layer "+".
- The exit code is 1 for a problem with a file or the terminal, 2 for a wrong command line, such as a repeated `--add`, and 130 after Ctrl-C. If `--add` only fails to print, the tray stays queued, and the error says so.
