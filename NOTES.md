# Notes

## Open questions
None.

## Rules that must always hold
1. No word that I hold has a move next to its own inverse.
2. A word times its inverse is empty.
3. Multiplying, inverting, raising to a power and substituting give what I'd get by writing all the moves out and crossing out each move that's next to its inverse. Nothing else disappears.
4. A target is accepted exactly when some product of my words and their inverses reduces to it.
5. A word's root, repeated as often as I'm told, gives the word back, and no word does that in more repeats.
6. Two words are called the same loop exactly when they're conjugate. So the new start may be off the loop: `c a b c⁻¹` is the same loop as `b a`.
7. No call panics or runs forever, apart from the exceptions in README.md.
8. A program that adds the package can be released, with any symbols that README.md allows, and whether or not it has claims of its own, or says `must terminate` or `must not panic`. The one exception is `must not panic` with recursive symbols.
9. Substituting my words into a recipe gives exactly my target, and no recipe is over my limit.
10. I'm told "cannot be built" exactly when the yes-or-no test refuses the target, whatever the limit.
11. A relation is never empty and always gives the empty word. I'm told "none" exactly when there's none, which is when the rank equals the length of my list.
12. Starting a word at another move gives what I'd get by carrying the moves before that one to the end, and then crossing out as in rule 3. The package calls the result the same loop as my word.
13. A start may be any integer, and none makes the call fail. It wraps round by my word's length, so 0 or any multiple of that gives my word back.
14. With a limit of 2 or more, a product of two of my words or their inverses gets a right recipe of at most two moves.

## Other rules
- The empty word can be built from any words, even from none. Empty and repeated words may be given, and change nothing.
- The path that `conjugator_to` returns may not be the shortest. From a word to itself, it's empty.
- `substitute` replaces all symbols at once, and nothing within their images. It calls the closure for each move in order, and passes on its first failure.
- A recipe never names an empty word, or one that equals an earlier word or its inverse. A relation may.
- The empty target has the empty recipe. Any other target that's a given word, or its inverse, has a recipe of one move, which is too long if the limit is 0.
- The same words, target and limit always give the same answer, and raising the limit never changes or loses a recipe or a relation.
- A recipe or a relation that's within the limit is only refused as too long if its working passes both the limit and 1,000,000 moves.
