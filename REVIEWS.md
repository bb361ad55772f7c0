# Reviews

## 2027-01-08, at 6c8382b
**No bug found.**

### What I tried
- **The built game, on a terminal:** barking with no thief, while paused, twice in a row and with F held, and then R. Esc followed at once by other keys, windows from 0 by 0 to 1000 by 300, signals, Ctrl-Z, a closed terminal, odd seeds, and piping the game into itself. At level 6 the clock keeps time under 1,000 keys a second. It stalls under about 4,000, which no keyboard sends.
- **The book, at the start:** doubled, nested in another, with repeated names, a byte-order mark or huge numbers, too large, and behind good, dangling and looping links. Relative, non-UTF-8 and odd paths to it.
- **The book, during an outing:** cut short, replaced by an older or a better one, turned into a link, and its folder removed or replaced. Three games ending together on one book, and SIGKILL as the results appear. No saved record was lost, and each failed save was reported.
- **Play, in tests that aren't committed:** 240 whole outings over all six levels, with random, held and well-aimed keys, and random barks. Nothing panicked, and no rival left a ball on the blanket. In 3,000 more parks, one held key never kept a juggle going.

### For the owner to decide
1. **Quitting after a failed save loses those records, with no second try.** Spoil the file during an outing, and the results say "Couldn't save the book". Remove the file, and press Enter: the briefing has no warning. L then exits with status 0, and there's no book. Only finishing another outing would have saved it. Should quitting try again?
2. **A damaged book is accepted if it still has a book's form.** With level 1's `balls_home` changed from 3 to 7, the game starts and shows a record of 7, on a level that has three balls. No outing can beat it. Should a record that's impossible be refused?
3. **A barked ball can fall short,** which is the open question in NOTES.md. Of 573 barked balls in those outings, 39 fell short, and 8 of them landed on the thief's own spot. The bark is spent all the same.

### What's called proved
In a copy, I made four slips. The claims of the changed functions, and of a tick, were all still proved, so README.md now says less:
- A ball that a rival drops counts as the one loose longest. `stet test` passes too, so nothing checks this.
- A rival carries its ball toward the blanket, and may drop it there. There's a test against that.
- R saves an abandoned outing. A test catches it.
- A save adds a record that no outing scored. Tests catch it.

## 2027-01-08, a second review, at b39d654
**One bug found.**

### The bug: in 16 colors, the aim dots and a rolling ball's streak can't be seen
- **Input:** in an 80 by 24 window, with a new book, run `env -u COLORTERM TERM=xterm tmp/main --seed 1`. Press Enter and then D, and press Space just after the first pop, about 1.7 seconds in. `TERM=linux` and `TERM=screen` do the same.
- **The right answer:** dots ahead of her, and a streak behind the tennis ball, as with `TERM=xterm-256color`, or with `NO_COLOR=1`. README.md promises both: "Dots show where her oldest ball would go", and "A rolling ball has a streak behind it". It asks only for a UTF-8 terminal of 80 by 24, and says that 256 colors look best, not that they're needed. Commit b16e72c counted trees that vanished in 16 colors as a fault.
- **What it did:** the lawn shows neither. Each dot and streak is sent as green on the same green (SGR 32 on 42), such as the dots in columns 38 and 41 of row 13. So the player has nothing to aim by, and loses the mark that says which balls are safe from rivals. I saw it in a picture of the screen, and in tmux's capture of it.

### What I tried
- **Colors:** pictures of the built game's whole park in true color, 256, 16 and none. It also starts with TERM unset or `dumb`, and with `LANG=C`.
- **Keys:** xterm's, rxvt's and the Linux console's other codes for the arrows, Home and End. Function keys, Tab, control keys, letters outside ASCII, a bad byte, and pasted text with Esc and L in it all do nothing. Shrinking the window pauses it each time.
- **Permissions and a failed write, on a real disk:** an unreadable book or folder is named at the start. A read-only book or folder, a book that turns unreadable during an outing, and a write that's cut off by a limit on file size each give "Couldn't save the book", and leave the old book whole, with no stray file. Once the folder is writable, the next save catches up. A book keeps its mode. I didn't fill a real disk.
- **The lock, with one real game stalled in its save:** another waits and saves, or gives up after two seconds and says so. It still saves if Ctrl-C, SIGTERM or SIGHUP comes while it waits.
- **Books that are nearly right:** an extra field, a misspelt one, a seventh level and a time in hundredths are all refused.
- **Long runs:** a 75-second outing takes 75.0 seconds. Memory stays at 7 MB over 1,500 rounds of starting, R and picking level 6.
- **Running, in a test that isn't committed:** from every spot beside a wall in the part of 300 parks that has obstacles, in all eight directions, she never runs for ever. No park had more than two spots of lawn sealed off.

### For the owner to decide
1. **Near the blanket, a thief can bring a ball closer to home.** NOTES.md says that a rival carries a ball "a little way from home". In a test on an empty lawn, the dachshund took one from (191, 1), 10 spots from the blanket, and dropped it at (181, 22), 2 spots from it. It also brought one there from the corner at (199, 35). Is that help wanted?
2. **A slow link slows the whole game, and the records still count.** While she runs at level 6, it sends about 100 KB a second in true color. With the terminal reading 20 KB a second, 12 seconds took only about 5 off the clock. At 5 KB a second, the clock nearly kept time, though the screen couldn't. Does play over such a link matter?
