# Notes

## Open questions
- The spec doesn't say whether a lean has to stay the same through the count. Here it doesn't: only the load counts.
- The spec doesn't say whether a chair that breaks keeps the rating that it had earned. Here it doesn't: wreckage sells for nothing.

## Rules that must always hold
1. No chair breaks without warning. The joint that breaks has been visibly soft for at least a second, on the frame and on the graph.
2. My rating is the highest whole load that the chair held for the full count, no more and no less.
3. A chair breaks only because I overloaded it. Its frame, its flaw and my lean decide that, and nothing changes after it arrives.
4. The ram can't stop dead. It takes time to reverse, even when I sell the chair or run out of time.
5. Every chair leaves exactly once, sold for its rating or wrecked for nothing.
6. The weak joint is hidden until it softens, and I'm always shown it when the chair leaves.
