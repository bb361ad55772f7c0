# Notes

## Open questions
- **May she carry the balls home two at a time?** The spec says that she "refuses to leave any ball behind", and ferrying would make juggling pointless. So she keeps her mouthful while any other ball is out, and the others have to be popped onto the owner's blanket. If she is on the blanket at the last whistle, her mouthful counts too.
- **What breaks a juggle?** The spec doesn't say. Here each pop adds one, and the juggle breaks when no ball is rolling.
- **What does a rival do with a ball?** The spec only says that it chases one. Here it carries the ball a little way from home, drops it and rests.

## Rules that always hold
1. Her mouth never holds more than two balls.
2. Balls leave her mouth in the order they entered, and a third pops the oldest out the way she is running.
3. A rival goes only for the nearest ball that has stopped rolling.
4. No ball ever ends up somewhere she can't reach.
5. No ball vanishes, and none appears from nowhere.
6. The score never goes down during an outing, and nothing counts after the last whistle.
