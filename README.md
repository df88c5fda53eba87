# freegroup

This is a Stet package for sequences of reversible moves, such as paths round obstacles, in which a move followed by its undoing disappears. Its main job is to decide whether some sequences that you give it can be combined into another, and to show you how. It also multiplies, inverts and substitutes, finds repeated roots, and recognizes the same loop started elsewhere.

You choose the *symbols*, such as `a` and `b`. A *move* is a symbol taken forward, as in `a`, or backward, as in `a⁻¹`. A *word* is a sequence of moves in which everything that can cancel has done so, and so `a b b⁻¹` is just the word `a`. The *product* of two words is one followed by the other, and a word's *inverse* is the word that undoes it.

A target word can be *built* from your words if it's a product of them and their inverses, each used as often as you like. A *recipe* says how, by their positions in your list, counted from 0. The recipe `0⁻¹ 1` means the inverse of your first word, followed by your second.

## A first program
In your program's folder, run `stet add DIR local/freegroup`, where DIR is this folder. Then put this in src/main.stet, and run it with `stet run src/main.stet`. The comment after each print shows what it prints.

```stet
import local/freegroup { Recipes, Subgroup, Word }

fn main() {
  a = Word<Text>.single("a")
  b = Word<Text>.single("b")
  ab = a.times(b)

  // Ask whether a⁻¹ b can be built from a a and a b.
  given = [a.power(2), ab]
  target = a.inverse().times(b)
  built = Subgroup.of(given)
  Console.print("{built.has(target)}")  // true
  Console.print("{built.has(b)}")  // false

  // Ask how, and then follow the recipe.
  recipes = Recipes.of(given)
  if recipes.recipe_for(target) is some(recipe) {
    Console.print("{recipe}")  // 0⁻¹ 1
    Console.print("{recipe.substitute(position => given[position])}")  // a⁻¹ b
  }

  // No fewer than two words would do, and no target has a second recipe.
  Console.print("{recipes.rank()}")  // 2
  Console.print("{recipes.relation() is none}")  // true

  // Words can also be undone, started at another move, and taken apart into repeats.
  Console.print("{ab.inverse()}")  // b⁻¹ a⁻¹
  Console.print("{ab.times(ab.inverse())}")  // ε
  Console.print("{ab.started_at(1)}")  // b a
  Console.print("{ab.is_conjugate_to(b.times(a))}")  // true
  if ab.power(3).root() is some(root) {
    Console.print("{root.base}, {root.exponent} times")  // a b, 3 times
  }
}
```

demo/main.stet is a longer example, which hangs a picture so that it falls if either nail is pulled out. Before you use large words, or input that isn't yours, read [Limits and costs](#limits-and-costs).

## Words
A symbol can be any owned value that can be copied and be a Map's key, such as an Int, a Char, a Text, your own variant or record, or a Word. It may be recursive, and even hold a word of its own kind. A move is `:forward(symbol)` or `:backward(symbol)`. Words can be compared with `==` and used as keys, and the empty one prints as ε. Symbols print as they are, so if one has a space or is itself a word, different words can print alike.

| Call | What it does |
|-|-|
| `Word.empty()`, `Word.single(symbol)`, `Word.of(moves)` | Makes a word, cancelling whatever can be. |
| `moves`, `size()`, `is_empty()` | Reads the moves that are left. |
| `push(move)`, `append(word)` | Adds to a word in place. |
| `times(word)`, `inverse()` | Returns this word followed by another, or the word that undoes it. |
| `power(exponent)` | Repeats the word, or its inverse if the exponent is negative. It may fail with `TooLong`. |
| `substitute(symbol => word)` | Replaces every symbol with a word, which may be over other symbols. |
| `root()` | Returns the `base` and the highest `exponent` that give this word, or none if it's empty. |
| `nth_root(degree)` | Returns the word whose `power(degree)` is this one, or none. A degree below 1 panics. |
| `conjugated_by(path)` | Returns path · word · path⁻¹, which is the same loop started elsewhere. |
| `started_at(start)` | Returns the same loop from the move at that position, by carrying the moves before it to the end. Its rules are below. |
| `is_conjugate_to(word)`, `conjugator_to(word)` | Says whether some path does that to give the other word, or returns such a path. |

### Starting a loop at another move
`started_at` counts positions from 0, so `a b c d` started at 1 is `b c d a`. Your own word is left as it was.
- The start may be any Int, and none makes the call fail. It wraps round by the word's length, so with four moves, 5 means the same as 1. A start of 0, or of any multiple of the length, gives your word back.
- A negative start counts from the end, and wraps in the same way. So -1 carries the last move to the front.
- The empty word stays empty.
- **If your word's last move undoes its first, starting at any other move gives a shorter word,** since those moves meet and cancel. `a b a⁻¹` started at 1 is `b`, which is still the same loop. So to try each move in turn, give each start to your own word, and not to the last result.

## Building targets from your words
| Call | What it does |
|-|-|
| `Subgroup.of(words)` | Prepares the words for `has`. It *folds* them by Stallings' method, which draws each as a loop in a graph and merges the edges that match. |
| `has(target)` | Says whether the target can be built. |
| `Recipes.of(words)` | Prepares the words for the next three calls. |
| `recipe_for(target)` | Returns a recipe, or none if the target can't be built. It may fail with `RecipeTooLong`. |
| `rank()` | Returns the *rank*, which is the least number of words, not necessarily yours, that build exactly the same targets. |
| `relation()` | Returns a *relation*, which is a recipe for the empty word that isn't itself empty, or none if no target has two recipes. It may fail with `RecipeTooLong`. |

A recipe is a `Word<Int>`, and substituting your words into it gives the target. It needn't be the shortest, but you can rely on these rules:
- The empty target has the empty recipe, and any other given word or its inverse has a recipe of one move.
- A product of two of your words has a recipe of at most two moves. Either word may be inverted, they may be the same word, and any amount may cancel between them. If several recipes will do, you get any one of them.
- A recipe never names an empty word, or one that equals an earlier word or its inverse. A relation may.

## Limits and costs
### Limits on an answer's length
`power`, `recipe_for` and `relation` take a limit on the moves in their answer, `max_size:`. Exactly the limit is allowed. It's a Size, so your own code panics if it passes a number below 0 or above 2^56.

`power` fails with `TooLong` if its result would be over the limit, which by default is all that a List can hold. **Pass a limit if the exponent isn't yours,** since memory runs out long before that.

Short words can need an astronomically long recipe, so for `recipe_for` and `relation` the default is 1,000,000 moves. A product of two of your words always gets its recipe if the limit is 2 or more. Longer recipes are put together from pieces, and all the moves of those pieces, before any are cancelled, are called the *working*.
- The call fails with `RecipeTooLong` if the recipe that it finds is over the limit. So a limit of 0 only allows the empty recipe.
- **It may also fail if its working passes both your limit and 1,000,000 moves.** Past that point it still tries, but gives up once it has written ten times your limit in moves, which is never less than 10 million or more than 50 million. It fails for no other reason.
- **Either way, a shorter recipe may still exist.** A product of three or more words can get a needlessly long recipe, or be refused, and adding a word to your list can make that happen.
- **A very high limit can cost minutes, or all your memory,** even for a recipe of three moves.
- The same words, target and limit always give the same answer, and raising the limit never changes or loses a recipe or a relation.
- An answer of none doesn't depend on the limit.

### Time and memory
The calls on a Word, and `has`, take time in proportion to the moves that they read and write. For `started_at` that's the word's length, however large the start is.

**In `substitute`, each image costs its whole length at every use, however much cancels.** Let w be 100,000 `b`s, one `a` and 100,000 `b⁻¹`s. Substituting it into a recipe of 100,000 `0`s reads 20 billion moves, and takes tens of seconds, though the result has only 300,000.

`Subgroup.of` takes O(n log n) steps for n moves. A million moves usually take about a second or less, though some lists take over two. They need about 200 MB, or 400 MB if their symbols are short Texts.

`Recipes.of` costs more, so use a Subgroup if you only need a yes or a no. A million moves take from half a second to about six seconds, and 250 to 750 MB. A few long words are quick, and many short ones can be slow. For example, 500,000 random words of two moves, over 100,000 symbols, take four to five seconds and over 500 MB.

To find a product of two words, `recipe_for` searches the words that start or end like the target. There are usually few, but if 100,000 do, each call takes a few milliseconds.

A fold of 2^31 moves or more can fill its tables, and then stops as if memory had run out. Recipes has larger tables, which can fill sooner.

## What's proved
- No stored word has a move next to its own inverse.
- A word times its inverse is empty. Multiplying by the empty word changes nothing, and nor does regrouping a product.
- A product, an inverse, a power or a substitution is what's left of writing its moves out and cancelling. A power is refused exactly when that's over `max_size`.
- A target is accepted exactly when some product of the given words and their inverses reduces to it. So the empty word, the given words and their inverses always are.
- If you get a recipe, substituting the given words into it gives exactly the target. No recipe or relation that you get is over the limit.
- With a limit of 2 or more, a product of two of the given words or their inverses always gets a recipe, and it has at most two moves.
- `recipe_for` returns none exactly when `has` refuses the target, whatever the limit.
- If you get a relation, it isn't empty, and it gives the empty word. Whatever the limit, `relation` returns none exactly when the words have no relation. That's also exactly when the rank is the length of the list.
- Every word but the empty one has a root, whose power is that word, and no higher exponent gives it. `nth_root` finds a root exactly when there is one.
- Two words are called conjugate exactly when some path turns one into the other, and the path that's returned does. From a word to itself, that path is empty.
- For any start, `started_at` gives what's left of carrying the moves round and cancelling, and the package calls that the same loop as your word. A start of 0, or of any multiple of the length, gives your word back. The length stays the same, unless the word's last move undoes its first.
- The calls that make words, start them at another move, find roots or conjugates, fold words, test a target or find recipes and relations always end, and don't panic. The exceptions are a degree below 1 in `nth_root`, and what's said below about memory, recursive symbols and `substitute`.

### Where the proofs stop
- They only promise you a recipe for a product of two words. A call that failed with `RecipeTooLong` in place of every other recipe, and of every relation, would still meet them.
- They assume that the claims of Stet's std and graph packages hold.
- They set no bound on time or memory, so a call can still run out of memory or fill its tables.
- Generic code is proved for one type at a time. Here that's Int, Char, Text, `Word<Text>`, and the sample variant and record in test/support/every_call.stet. To have a call's claims proved for your own symbols, put a claim that relies on them on your own function, as that file does. Your proofs can't cite the laws in proved.stet, such as the one on regrouping.
- Comparing recursive symbols can run out of stack, if they're very deep. So with those, `must not panic` is refused, and your `never panics` needs `except ["deep values"]`.
- `substitute` is proved for one closure at a time, so the proofs here don't cover yours. Its result is proved for this project's sample closures that edit nothing, use no ports and can't panic. That it ends without a panic is proved for just one, in proved.stet's `replace_symbol`.

`stet add` still lists the package's panics, run-time checks and five loops, since it doesn't read the claims that rule them out. Of those checks, a caller can only fail the one on the degree of `nth_root`.

## What's only tested
- `substitute` calls its closure once for each move, in order, and stops at the first failure.
- A recipe or a relation is only refused as too long by the rules under Limits and costs.
- The empty target has the empty recipe, and a given word has a recipe of one move. No recipe names an empty or repeated word, and a higher limit gives the same recipe.
- The rank is the least number of words that will do. It's compared with a slow model's.
- Words and failures print as described.
- A program that adds the package can be released and run. test/release_readme.sh tries the example above. test/release_every_call.sh makes every call with each of those six types of symbol under `must not panic` and `must terminate`, and then with recursive symbols. slow/symbol_kinds.sh makes them with 19 more types, such as bounded texts, durations, tuples and `()`, and test/release_few_calls.sh tries smaller programs.
- Words of a million moves don't take too long. Nor do 10,000 recipes from a list of 100,000 words. test/large.stet, test/large_recipes.stet and test/large_pairs.stet print their timings, and allow 30 s for each group of calls, which takes up to about three seconds. That catches a quadratic method, and not a small slowdown. Memory is only measured by hand.

The tests also compare the calls with a slow model that works on text.
