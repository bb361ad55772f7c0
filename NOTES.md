# Notes

## Open questions
None.

## Rules that always hold
1. Her mouth never holds more than two balls.
2. Balls leave her mouth in the order they entered, and a third pops the oldest out the way she is running.
3. A rival goes only for the stopped ball that's nearest on foot.
4. No ball ever ends up somewhere she can't reach.
5. No ball vanishes, and none appears from nowhere.
6. The score never goes down during an outing, and nothing counts after the last whistle.
7. However often Esc is pressed, and whenever, the game doesn't quit.
8. A rival that's chasing a ball gets to it, so long as the stopped balls stay as they are.
9. A saved record never gets worse, even if a game is killed while saving, or two games save at once.
10. A record changes only to what a finished outing at that level scored.
11. A locked level can't be played.
12. A file that's unreadable, cut short or not a book is never overwritten.
13. Running the tests leaves the player's own book alone.
14. She never barks more than three times in an outing.
15. A bark doesn't disturb a rival that has no ball, or one that's out of range.
16. The game never quits with unsaved records without trying to save them, and saying so if it can't.
17. A thief never drops a ball nearer home than it found it, except by the west fence.
18. Every book that the game itself wrote still opens.

## Other rules
- She doesn't ferry balls home two at a time. She keeps her mouthful while any other ball is out, so the others have to be popped onto the owner's blanket. If she is on the blanket at the last whistle, her mouthful counts too.
- Each pop adds one to the juggle, which breaks when no ball is rolling.
- A rival carries a ball a little way west, drops it and rests. The drop is farther from the blanket than where it took the ball, as the crow flies to the blanket's nearest spot. If its usual distance isn't enough for that, it goes on west to the first open spot in that row that is. Losing a ball to a bark or a snatch isn't a drop.
- A ball that's taken at an x of 6 or less is dropped at an x of 6, so that she can get behind it.
- Esc does nothing on a card, or on the notice that the window is too small. Each of those names L as the way to quit. L may be small or capital, exits with status 0 unless records are left unsaved, and does nothing while she's playing.
- She grabs any ball within about three columns of her, but only while she's running. Pushing against a wall isn't running.
- With several balls in reach, she takes one at a time: first the one that has been loose longest, and a rival's last.
- A popped ball can't be grabbed for a third of a second, even if it stops sooner.
- On a straight run she sidesteps a corner without changing her aim. On a diagonal one she turns to follow whatever she meets, even a corner. She sits if she meets a wall head on.
- A loose ball is home as soon as it touches the blanket, hem included, and stays there. An outing ends early once every ball is home.
- Dogs don't block each other or the balls, and balls don't collide.
- The nearest ball on foot has the shortest walk over open ground, by the steps that a dog can take. A straight step counts 1, and a diagonal step 1.4. Of two with equal walks, a rival takes the one that has been loose longer, so one that has just been dropped loses.
- A rival follows a shortest walk to its ball. It chooses again at every tick, so it turns when a nearer ball stops.
- A ball that hasn't been touched yet, or that a rival has dropped, counts as stopped.
- Snatching a ball from a rival is a grab like any other, and the rival then rests.
- A bark startles every rival that's carrying a ball within 20 spots of her, as the crow flies, whatever is between them. Exactly 20 counts. Each rests where it is, as if she had robbed it.
- A startled rival's ball lands stopped, 6 spots due east of it, and flies over anything in between. If that isn't open ground, it falls short, on the farthest open spot due east, which may be the thief's own. The bark is spent all the same. One that lands on the blanket is home at the next tick, before any dog can take it.
- With several thieves, the terrier's ball lands first, then the poodle's, then the dachshund's, all for one bark.
- A bark changes nothing about her mouth, her run, the juggle or the clock. With no thief in range, or no barks left, F does nothing and costs nothing.
- Every outing starts with three barks, also after R. F may be small or capital, and works only while she's playing.
- "Woof!" shows from a bark until the 40th tick after it, by the outing's own clock, so it outlasts a pause. Another bark starts it again. Only a warning whistle, or the end of the outing, hides it.
- In 16, 256 and true color alike, the dots, the streaks and every ball differ in color from the lawn, every dog from the lawn and the blanket, and every ball from her coat. A dog's ear and nose count, and so does the blanket's hem.
- The owner gives warning whistles with 20 and 10 seconds left.
- A failed level, and the sixth, repeat in a new park.
- Shrinking the window below 80 by 24 pauses the outing.
- Every outing that ends counts toward its level's records, passed or not, with or without `--seed`. An abandoned one doesn't.
- An outing has a time only if every ball is home, even on the very last tick. It goes by the outing's own clock, and is rounded up to tenths of a second before it's compared. A tie isn't a new record.
- The book's mark starts on the current level, and moves among the open ones without wrapping. Enter is the only way back from the book.
- After R, the same keys at the same ticks give the same result. R after a pass stays on that level.
- Only Enter on the results brings a new park. Picking a level keeps the one on show.
- B works only on a briefing, and R only on the Paused and results cards. Either may be small or capital. Neither works on the notice that the window is too small.
- A game reads the file only as it starts and as it saves. As an outing ends, it takes in any better records before it judges what's new, even if it can't save.
- The save as the game ends comes before the terminal is put back, so Ctrl-C or a signal doesn't cut it short. Closing the terminal counts as SIGHUP. If the latest save succeeded, or no outing has ended, quitting leaves the file alone.
- A variable that's set but empty counts as unset. If something other than a folder is in the way of the book's folder, there's no file: the game starts with an empty book, and can't save.
- A file with a record that can't be is damaged as a whole, so none of its records is taken in. That holds even if an earlier release copied the record from an edited file into its own save.
- The book has to be a plain file. Its folder may be a link, but a link from the file to somewhere else counts as unreadable.
- A save waits up to two seconds for another game's to finish, and then counts as failed.
