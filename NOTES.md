# Notes

## Open questions
None.

## Rules that always hold
1. Her mouth never holds more than two balls. They leave in the order they entered, and a third pops the oldest out the way she is running.
2. No ball vanishes, appears from nowhere, or ends up somewhere she can't reach.
3. A rival goes only for the stopped ball that's nearest on foot, and gets to it so long as the stopped balls stay as they are.
4. A thief never drops a ball nearer home than it found it, except by the west fence.
5. She never barks more than three times in an outing, and a bark doesn't disturb a rival that has no ball or is out of range.
6. The score never goes down during an outing, and nothing counts after the last whistle.
7. A locked level can't be played.
8. A record changes only to what a finished outing at that level scored. Once saved, it never gets worse, even if a game is killed while saving, or two games save at once.
9. Every book that the game itself wrote still opens, and a file that's unreadable, cut short or not a book is never overwritten.
10. The game never quits with unsaved records without trying to save them, and saying so if it can't.
11. However often Esc is pressed, and whenever, the game doesn't quit.
12. Running the tests leaves the player's own book alone.

## Other rules
There are 40 ticks to a second. A ball is *loose* if it isn't home and no dog has it.

### Running and grabbing
- Every level starts her at the west end, from where she can walk home.
- On a straight run she sidesteps a corner without changing her aim. On a diagonal one she turns to follow whatever she meets, even a corner. She sits if she meets a wall head on.
- She grabs any ball within about three columns of her, but only while she's running. Pushing against a wall isn't running.
- With several balls in reach, she takes one at a time: first the one that has been loose longest, and a rival's last. Snatching a ball is a grab like any other, and the rival then rests.
- A popped ball starts from where she is, rolls straight on until it's blocked, and slows until it stops. It can't be grabbed for 14 ticks, even if it stops sooner. Any other can be grabbed at once.
- Dogs don't block each other or the balls, and balls don't collide.
- The blanket's hem counts. A ball that rolls onto the blanket, or lands there after a bark, is home before any dog can take it. The barked one counts at the next tick.
- She hands over her mouthful on the blanket once no ball is loose or with a rival.

### Rivals
- A ball that hasn't been touched yet, or that a rival has dropped, counts as stopped.
- The nearest ball on foot has the shortest walk over open ground, in which a straight step counts 1 and a diagonal step 1.4. Of two with equal walks, a rival takes the one that has been loose longer, so one that has just been dropped loses.
- A rival follows a shortest walk to its ball. It has one turn in each tick, and chooses again at each, so it turns when a nearer ball stops.
- It carries a ball a little way west, drops it and rests. The drop is farther from the blanket than where it took the ball, as the crow flies to the blanket's nearest spot. If its usual distance isn't enough for that, it goes on west to the first open spot in that row that is. But a ball that's taken at an x of 6 or less is dropped at an x of 6, so that she can get behind it.

### Barks
- A bark's range is as the crow flies, whatever is between them, and exactly 20 spots counts. Each thief rests where it is, as if she had robbed it.
- A thief's ball flies over anything in its way, and lands stopped. If it falls short, that's on the farthest open spot due east, which may be the thief's own. The bark is spent all the same.
- With several thieves, the terrier's ball lands first, then the poodle's, then the dachshund's, all for one bark.
- Every outing starts with three barks, also after R. With none left, F does nothing.
- "Woof!" shows from a bark until the 40th tick after it, by the outing's own clock, so it outlasts a pause. Another bark starts it again. Only a warning whistle, or the end of the outing, hides it.

### Keys and the screen
- Every letter may be small or capital. A running key works with Shift, but not with Ctrl or Alt.
- F works only while she's playing, and L does nothing then. Esc does nothing on a card.
- Shrinking the window below 80 by 24 pauses the outing. L is the only one of the game's keys that works on the notice that says so.
- Every card, and that notice, names L as the way to quit. L exits with status 0 unless records are left unsaved.
- The book's mark starts on the current level, and moves among the open ones without wrapping. Enter is the only way back from the book.
- The owner gives warning whistles with 20 and 10 seconds left.
- In 16, 256 and true color alike, the dots, the streaks and every ball differ in color from the lawn, every dog from the lawn and the blanket, and every ball from her coat. A dog's ear and nose count, and so does the blanket's hem.

### Levels and records
- Only Enter on the results brings a new park, in which a failed level, or the sixth, repeats. R stays on the level, even after a pass. R and picking a level keep the park on show, and don't change the parks to come.
- Every outing that ends counts toward its level's records, passed or not, with or without `--seed`.
- An outing has a time if every ball is home, even on the very last tick. It goes by the outing's own clock, and is rounded up to tenths of a second before it's compared.

### The book's file
- A game reads the file only as it starts and as it saves. As an outing ends, it takes in any better records before it judges what's new, even if it can't save. It saves before the results appear, and keeps the better of each record.
- A save waits up to two seconds for another game's to finish, and then counts as failed.
- The save as the game ends comes before the terminal is put back, so Ctrl-C or a signal doesn't cut it short. Closing the terminal counts as SIGHUP. If the latest save succeeded, or no outing has ended, quitting leaves the file alone.
- A variable that's set but empty counts as unset. If something other than a folder is in the way of the book's folder, there's no file: the game starts with an empty book, and can't save.
- A file with a record that can't be is damaged as a whole, so none of its records is taken in. That holds even if an earlier release copied the record from an edited file into its own save.
- The book has to be a plain file of at most 65,536 bytes. Its folder may be a link, but a link from the file to somewhere outside that folder counts as unreadable.
