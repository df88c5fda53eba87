# Notes

## Rules that must always hold
1. No word that I hold has a move next to its own inverse.
2. Multiplying, inverting, raising to a power and substituting give what I'd get by writing all the moves out and crossing out each move that's next to its inverse. Nothing else disappears. So a word times its inverse is empty.
3. A word's root, repeated as often as I'm told, gives the word back, and no word does that in more repeats.
4. Two words are called the same loop exactly when they're conjugate. So the new start may be off the loop: `c a b c⁻¹` is the same loop as `b a`.
5. Starting a word at another move gives what I'd get by carrying the moves before that one to the end and crossing out as in rule 2, and the package calls that the same loop. Any integer is a start, and none makes the call fail. It wraps round by my word's length, so 0 or any multiple of that gives my word back.
6. A target is accepted exactly when some product of my words and their inverses reduces to it. If I ask for a recipe, I'm told "cannot be built" for just the other targets, whatever the limit.
7. Substituting my words into a recipe gives exactly my target, and no recipe is over my limit.
8. With a limit of 2 or more, a product of two of my words or their inverses gets a recipe of at most two moves.
9. A relation is never empty and always gives the empty word. I'm told "none" exactly when there's none, which is when the rank equals the length of my list.
10. No call panics or runs forever, apart from the exceptions in README.md.
11. A program that adds the package can be released, with any symbols that README.md allows, and whether or not it has claims of its own, or says `must terminate` or `must not panic`. The one exception is `must not panic` with recursive symbols.

## Other rules
- My list may be empty, and may have empty or repeated words, which don't change what can be built.
- The path that `conjugator_to` returns may not be the shortest.
- `substitute` replaces all symbols at once, and nothing within their images.
