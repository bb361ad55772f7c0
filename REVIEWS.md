# Reviews

## 2027-01-08, at 6c8382b
**No bug found.**

### What I tried
- **The built game, on a terminal:** barking with no thief, while paused, twice in a row and with F held, and then R. Esc followed at once by other keys, windows from 0 by 0 to 1000 by 300, signals, Ctrl-Z, a closed terminal, odd seeds, and piping the game into itself. At level 6 the clock keeps time under 1,000 keys a second. It stalls under about 4,000, which no keyboard sends.
- **The book, at the start:** doubled, nested in another, with repeated names, a byte-order mark or huge numbers, too large, and behind good, dangling and looping links. Relative, non-UTF-8 and odd paths to it.
- **The book, during an outing:** cut short, replaced by an older or a better one, turned into a link, and its folder removed or replaced. Three games ending together on one book, and SIGKILL as the results appear. No saved record was lost, and each failed save was reported.
- **Play, in tests that aren't committed:** 240 whole outings over all six levels, with random, held and well-aimed keys, and random barks. Nothing panicked, and no rival left a ball on the blanket. In 3,000 more parks, one held key never kept a juggle going.

### For the owner to decide
1. **Quitting after a failed save loses those records, with no second try.** Spoil the file during an outing, and the results say "Couldn't save the book". Remove the file, and press Enter: the briefing has no warning. L then exits with status 0, and there's no book. Only finishing another outing would have saved it. Should quitting try again?
2. **A damaged book is accepted if it still has a book's form.** With level 1's `balls_home` changed from 3 to 7, the game starts and shows a record of 7, on a level that has three balls. No outing can beat it. Should a record that's impossible be refused?
3. **A barked ball can fall short,** which is the open question in NOTES.md. Of 573 barked balls in those outings, 39 fell short, and 8 of them landed on the thief's own spot. The bark is spent all the same.

### What's called proved
In a copy, I made four slips. The claims of the changed functions, and of a tick, were all still proved, so README.md now says less:
- A ball that a rival drops counts as the one loose longest. `stet test` passes too, so nothing checks this.
- A rival carries its ball toward the blanket, and may drop it there. There's a test against that.
- R saves an abandoned outing. A test catches it.
- A save adds a record that no outing scored. Tests catch it.
