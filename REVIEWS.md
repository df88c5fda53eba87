# Reviews

## 2027-01-08, at 54cc0d5
I found one bug, and no wrong answer.

### What I tried
- 20,000 random lists with empty, repeated and dependent words, against a fold written in Python: `has`, `rank`, recipes, relations, low limits and which words a recipe names.
- 30,000 words built from a known root and conjugate: `nth_root`, `conjugator_to`, appending a word to itself, and `power` and `started_at` up to the lowest and highest Int.
- About 25 shapes of a million moves, such as scrambled bases, chains, stars and many short words. The slowest took 1 s to fold and 2.6 s to prepare.
- Symbols nested a million deep, which were inverted, cancelled and folded without running out of stack.
- Releasing README.md's example with claims and with each `must` line, and test/symbols.stet with 21 other types of symbol. Two of those types failed, as below.

### Bug: with some allowed symbols, a program that has a claim or a `must` line can't be released
Add the package to this program, and run `stet release`:
```stet
must terminate

import local/freegroup { Subgroup, Word }

type Name = Text where 1 <= it.size <= 6

fn main() {
  word = Word<Name>.single("a")
  Console.print("{Subgroup.of([word]).has(word)}")
}
```
**The right answer** is a release that prints `true`. README.md allows any symbol that can be copied and be a Map's key, and rule 8 of NOTES.md promises a release with or without claims and `must` lines.

**What happens** is that the release fails inside the package, also on an idle machine:
```
release: FAILED: the claim at deps/local.freegroup/src/proofs/reduction.stet:65 isn't proved.
```
- It fails in the same way with `must not panic`, and with `Duration` in place of Name.
- It also fails with no `must` line, if a function returns `word.times(word.inverse())` and has `claim result.is_empty()`. That's the kind of claim that README.md suggests. There, names of up to 6, 8, 20 or 64 bytes fail, and those of up to 320 pass.
- The program above is released if Name is plain Text, or if the `must` line is removed.

### Known gaps, for the owner to decide
README.md and NOTES.md allow each of these, but they could hurt a user.

1. **A recipe of two moves can be refused as too long, even when it's the only one.** Start with u = `a` and v = `b`, and 17 times replace (u, v) with (u v, u). That gives words of 4,181 and 2,584 moves. `Recipes.of([u, v]).recipe_for(u.times(v))` then fails with `RecipeTooLong` at the default limit, though the recipe is `0 1`. After 16 rounds it's found. Two randomly scrambled words of 12,000 moves in all were refused too.
2. **Raising the limit to get past that can take minutes, or gigabytes.** Both of these use `max_size: 1 << 56`, and the default limit refuses them at once.
   - After 25 rounds, u and v have 317,811 moves in all, and finding `0 1` takes 143 s. After 23 it takes 22 s.
   - Give `x0`, `x1 x0⁻¹ x0⁻¹`, and so on up to `x27 x26⁻¹ x26⁻¹`, which is 82 moves, and ask for the last word times the one before it. Finding `27 26` takes 5.8 GB, and each added word had doubled that.
3. **A power with no limit can end the program.** `a.power(1 << 47)` stops it with "The program ran out of memory", and doesn't fail with `TooLong`. So does a higher exponent, if the limit allows it.
4. **`nth_root(0)` panics,** and so does the caller of `recipe_for` if its limit is -1 or the highest Int, since a limit is a Size.
5. **`started_at` can shorten a word,** so a loop that starts each result at 1 gets from `a b a⁻¹` to `b`, and never back. This is the open question in NOTES.md.

## 2027-01-08, a second review, at ec5789f
I looked where the review above didn't, and found no new bug. Its bug is still there, since its program fails to release in the same way.

### What I tried
- Other ways to import the package: through a second package, in constants, from many tasks at once, and built for JavaScript and Wasm. Those two builds passed test/symbols.stet's checks, and folded a million moves.
- Releasing ten calls one at a time, under each of `must terminate`, `must not panic` and `must only panic explicitly`.
- Releasing programs that have claims, and whose `substitute` closure prints, loops, recurses, can panic or substitutes again.
- 14 types of symbol, such as optionals, tuples, arrays, Frozen, Box and Move. Six of them were also released with `must` lines.
- Ten ways for an importer to get inside a word, such as editing `moves` or decoding JSON. The compiler refused them all.
- 6,000 small random lists, each with five products of ten of its words. Every product got a recipe.
- 12,000 targets in subgroups made from permutations of up to 20,000 points, where the rank and the answers are known.
- About 30 more lists, mostly of many short words, and many of them dependent. At a million moves, the slowest took 2.3 s to fold and 5.5 s to prepare, which is two or three times what README.md gives.

### More known gaps, for the owner to decide
README.md allows both of these, but they could hurt a user.

1. **If the words are dependent, a recipe can be far longer than it need be, so adding a word to the list can lose one.** Unlike in the first gap above, a higher limit doesn't bring the short recipe back.
   - Let u be 610 `a`s and v be 987. Given u alone, the target u u has the recipe `0 0`. Given u and v, it fails with `RecipeTooLong` at the default limit, and a higher limit gives a recipe of 1,204,140 moves.
   - Given `a a` and `a a a`, the target `a a a a` gets a recipe of 12 moves, and fails with a limit of 11, though `0 0` would do.
2. **Substituting the words into a recipe, as README.md's example does, can take quadratic time.** Let w be n `b`s, one `a` and n `b⁻¹`s, and ask `Recipes.of([w])` for `w.power(n)`, which has 3n moves. For n = 100,000, the recipe is found in 0.3 s, but `recipe.substitute(position => given[position])` takes 50 s. For n = 30,000 it takes 3 s. README.md's "moves that they read" covers this only if each image is counted again at every use.
