# What Can Stand In

A Stet package that chooses replacements for unavailable parts, ingredients or resources. Give it
ranked substitution rules, a list of needs, a context and the stock on hand. It returns a revised
list with each substitution's chain, and whatever remains short.

Add it to your program with `stet add PATH/TO/THIS/FOLDER local/standin`.

```stet
import local/standin { Amount, Need, Quantity, Rule, Rulebook }

fn main() {
  book = Rulebook([
    Rule { name: "oil", from: Amount("butter", 5), to: [Amount("oil", 4)], unless: ["pastry"] },
    Rule { name: "sour", from: Amount("buttermilk", 16), to: [Amount("milk", 15), Amount("lemon")] },
    Rule { name: "acid", from: Amount("lemon"), to: [Amount("vinegar")], only_if: ["cake"] },
  ])

  needs = [Need("butter", 150), Need("buttermilk", 240), Need("egg", 3)]
  stock: Map<Text, Quantity> =
    Map.of_pairs([("butter", 50), ("oil", 500), ("milk", 900), ("vinegar", 99), ("egg", 2)])

  plan = standin.plan(book, needs, ["cake"], stock)
  for line in plan.lines { Console.print("{line}") }
  for short in plan.shortages { Console.print("short of {short.quantity} {short.item}") }
}
```

```text
50 butter
80 oil for 100 butter [oil]
225 milk for 240 buttermilk [sour]
15 vinegar for 15 lemon [acid] for 240 buttermilk [sour]
2 egg
short of 1 egg
```

[demo/main.stet](demo/main.stet) also has ranks, a final rule and a tie. To try it, run
`stet build demo/main.stet -o tmp/demo && tmp/demo`.

## Rules

Quantities are whole numbers, so choose a small enough unit for each item, such as grams. Items and
tags are compared exactly as they're spelled.

| Field | Meaning | Default |
|-|-|-|
| `name` | Identifies the rule in chains and errors. | |
| `from`, `to` | All of `to`, together, can stand in for `from`. Their quantities give the ratio. | |
| `rank` | Lower ranks are tried first, and equal ones in the order given. | 0 |
| `in_batches` | Uses only whole multiples of `to`. Otherwise each part is scaled and rounded up. | false |
| `two_way` | Also lets `from` stand in for `to`, which has to be a single item. | false |
| `chaining` | A `:final` rule is only used alone. A `:last` one may also end a chain. | `:allowed` |
| `only_if`, `unless` | The context must have all the tags of the first, and none of the second. | `[]` |
| `tie` | Rules that name the same tie are applied as a set. | none |

`Rulebook(rules)` fails with a `BadRule` if a rule makes no sense, such as one that's alone in its
tie. One rulebook serves any number of plans.

## Plans

`plan(book, needs, context, stock)` returns:
- `lines`, the revised list. Each has an `item`, a `quantity`, the position of the `need` that it
  serves, and a `chain` of steps from the needed item, each with `rule`, `from`, `to` and
  `is_backward`.
- `shortages`, with the `need`, `item` and `quantity` that nothing covers.
- `leftover`, the stock that remains.

A need can add tags of its own to the context, as in `Need("butter", 90, ["pastry"])`.

It chooses like this:
1. Every need takes its own item from stock, before anything is used as a stand-in.
2. In the list's order, each need that's still short takes what is one step away, then what is two
   steps away, and so on, until it's covered. One need may mix several chains, of any lengths.
3. Among chains of one length, the first step's rank and place among the rules decide, then the
   second step's, and so on.
4. A kit is as long as the longest chain of its parts. Each part takes its own stock, and then its
   shortest chains.
5. A tie is as long as the longest chain of its needs, and has its turn at that length, when one of
   its rules comes up. It replaces the whole of every need for its items, even what is in stock. If
   it can't, or one of its items isn't on the list, it's left alone.

You're never short of something that allowed, untied rules could cover from plentiful items alone,
whatever scraps of other items there are. Plentiful means more than any plan could use. Where every
item is plentiful or out of stock, no untied need gets a longer chain than it has to.

## Limits

A plan follows your priorities, and isn't an optimizer. So where stock is scarce, a shortage doesn't
always mean that no plan exists:
- No need gives up a stand-in for a later one, so list the important needs first. Stock that a tie
  frees goes to later needs first, and then to earlier short ones.
- A kit's parts, like a tie's needs, choose in order. With `a > b + c`, `b > x`, `b > y` and
  `c > x`, one x and one y don't make an a, since b takes the x.
- Inside a chain, a kit is asked for all that's missing, so its first part can starve the rest. With
  `top > 2 a`, `a > b + c`, `b > d`, `c > d`, `a > e` and `e > f`, two d and an f don't make a top.
- Where many kits or uneven ratios lead into each other, there can be too many ways to combine the
  scraps. The search then stops looking for the smallest, for that need. So the need may get a
  longer chain, or be short of what those scraps could have covered. The plan doesn't say when that
  happens.

The rules themselves can't say everything:
- A tie binds only the list's own needs. Its rules may start a chain but never continue one, and an
  item that it replaced may still be a stand-in or part of a kit. It never replaces part of a need.
- A context is only tags, so it can't cap how much is replaced.

Time depends on how many rules a short need can reach before it finds stock. With 270,000 rules in
families of ten items, 50,000 needs took under half a second, and so did one chain of 100,000 steps.
With 3,000 random rules and kits all looping into each other, 500 needs took up to 2 seconds. Ties
add to that, since the needs that are still short are searched again after one is made.

Some unusual rules cost much more, so don't plan with rules from someone you don't trust:
- Time is quadratic in the stand-ins that one need uses, and in ties that each wait for stock from
  the next. 20,000 such stand-ins took 1 second, and 2,000 such ties took 5.
- Each length at which a need finds some stock takes a search of its own. A chain of 1,000 steps
  with stock at every one took 1 second. It's worse if that stock is too little to use: 2,000 steps
  with a useless scrap beside each took about 20 seconds, and gathering one unit from 300 steps took
  about 10.
- Where two parts of a kit lead to the same next kit, the chains double at each level, for as long
  as the stock lasts. 22 such levels took 17 seconds, even though the need ended up short.
- No limit is set on a chain's length, but following one is recursive. With a program's default
  stack, it panics at about 130,000 steps, and `stet build --stack` gives it more. That only happens
  where a need is still short after every shorter chain, and there's stock that far away. Rules that
  lead to no stock are never followed.

## What's proved

For any rules, needs, context and stock, in every plan that's returned:
- A one-way substitution is never used backward.
- A final substitution is never chained, and nothing follows a last one.
- Replacements tied together are made completely or left alone. If one is made, every need for any
  of the tie's items has lines for its whole quantity, all starting with the tie's rule, and no
  shortage.
- The revised list never uses more of anything than is in stock, and `leftover` is exactly the rest.
- Each chain leads from the needed item to the line's item. Each step is one of your rules, is
  allowed in that need's context, and states the quantity that the rule's ratio calls for.
- Each need's lines and shortage add up to exactly its quantity. Wherever a rule is used, at any
  depth, every part of its kit is there in full, as itself or as its own stand-ins.
- Each need gets as much of its own item as the earlier needs for that item leave, unless a tie
  replaces it.

The proofs stop there. They don't say which stand-in is chosen, or that one is found at all. A tie
binds the list's own needs, so an item that it replaced may still be used as a stand-in. The proofs
cover the `Plan` and not how a line prints, and say nothing of a call that doesn't return.

## What's only tested

- **The order of preference,** including when a tie has its turn. It has examples, and 140,000 small
  random problems are compared with a slow, plain planner. The plans are the same in all but five,
  where a kit's parts compete for stock. That's rare in those problems. In a trial on long chains of
  kits with scarce stock, about 1 plan in 650 differed.
- **That plentiful stock is never missed, and is reached by the shortest chain.** Random webs of 100
  items and 300 rules are judged by what their plentiful items could cover, with and without scraps.
- **That a stand-in isn't overlooked.** On random problems, some with quantities up to the largest
  Int, no need is short while an untied rule's whole kit for it is left over. With one-for-one
  rules, the same is tested for chains. With chains of kits, the plain planner finds nothing in what
  a short need left, on 20,000 problems.
- **That a chain never comes back to an item,** and that lines are in the order of the needs.
- **That `Rulebook` accepts rules that make sense,** and names the right fault in the others.
- **That planning finishes, without a panic.** That includes a chain of 100,000 steps, dead ends of
  400,000, and 60 layers of kits with scarce parts.

Some indexes, sums and ranges are checked at run time, such as that no stock falls below zero when a
failed tie is undone. The proofs rely on those checks, so a bug there would panic, and not return a
wrong plan.
