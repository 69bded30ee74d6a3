# Notes

## Rules that must always hold
1. No draft contains even a millisecond of a withdrawn passage.
2. Words that I've withdrawn are erased, and stay erased.
3. The pieces that survive a withdrawal keep their order.
4. A withdrawal costs a clip nothing but the passage and any fragment that's too short to use.
5. An episode's length is exactly the sum of its pieces.
6. Speakers can read and withdraw only their own words, and can always withdraw those.
7. The editor is shown every new running time, orphaned narration and aired episode that a
   withdrawal affects.
