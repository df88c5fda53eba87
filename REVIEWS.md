# Reviews

## 2027-01-08, at 54cc0d5
I found one bug, and no wrong answer.

### What I tried
- 20,000 random lists with empty, repeated and dependent words, against a fold written in Python: `has`, `rank`, recipes, relations, low limits and which words a recipe names.
- 30,000 words built from a known root and conjugate: `nth_root`, `conjugator_to`, appending a word to itself, and `power` and `started_at` up to the lowest and highest Int.
- About 25 shapes of a million moves, such as scrambled bases, chains, stars and many short words. The slowest took 1 s to fold and 2.6 s to prepare.
- Symbols nested a million deep, which were inverted, cancelled and folded without running out of stack.
- Releasing README.md's example with claims and with each `must` line, and test/symbols.stet with 21 other types of symbol. Two of those types failed, as below.

### Bug: with some allowed symbols, a program that has a claim or a `must` line can't be released
Add the package to this program, and run `stet release`:
```stet
must terminate

import local/freegroup { Subgroup, Word }

type Name = Text where 1 <= it.size <= 6

fn main() {
  word = Word<Name>.single("a")
  Console.print("{Subgroup.of([word]).has(word)}")
}
```
**The right answer** is a release that prints `true`. README.md allows any symbol that can be copied and be a Map's key, and rule 8 of NOTES.md promises a release with or without claims and `must` lines.

**What happens** is that the release fails inside the package, also on an idle machine:
```
release: FAILED: the claim at deps/local.freegroup/src/proofs/reduction.stet:65 isn't proved.
```
- It fails in the same way with `must not panic`, and with `Duration` in place of Name.
- It also fails with no `must` line, if a function returns `word.times(word.inverse())` and has `claim result.is_empty()`. That's the kind of claim that README.md suggests. There, names of up to 6, 8, 20 or 64 bytes fail, and those of up to 320 pass.
- The program above is released if Name is plain Text, or if the `must` line is removed.

### Known gaps, for the owner to decide
README.md and NOTES.md allow each of these, but they could hurt a user.

1. **A recipe of two moves can be refused as too long, even when it's the only one.** Start with u = `a` and v = `b`, and 17 times replace (u, v) with (u v, u). That gives words of 4,181 and 2,584 moves. `Recipes.of([u, v]).recipe_for(u.times(v))` then fails with `RecipeTooLong` at the default limit, though the recipe is `0 1`. After 16 rounds it's found. Two randomly scrambled words of 12,000 moves in all were refused too.
2. **Raising the limit to get past that can take minutes, or gigabytes.** Both of these use `max_size: 1 << 56`, and the default limit refuses them at once.
   - After 25 rounds, u and v have 317,811 moves in all, and finding `0 1` takes 143 s. After 23 it takes 22 s.
   - Give `x0`, `x1 x0⁻¹ x0⁻¹`, and so on up to `x27 x26⁻¹ x26⁻¹`, which is 82 moves, and ask for the last word times the one before it. Finding `27 26` takes 5.8 GB, and each added word had doubled that.
3. **A power with no limit can end the program.** `a.power(1 << 47)` stops it with "The program ran out of memory", and doesn't fail with `TooLong`. So does a higher exponent, if the limit allows it.
4. **`nth_root(0)` panics,** and so does the caller of `recipe_for` if its limit is -1 or the highest Int, since a limit is a Size.
5. **`started_at` can shorten a word,** so a loop that starts each result at 1 gets from `a b a⁻¹` to `b`, and never back. This is the open question in NOTES.md.
