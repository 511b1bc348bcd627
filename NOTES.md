# Notes

## Open questions
- **Does an exception excuse a cycle too?** Here it doesn't. It only lifts the layer rule, so that removing the suggested imports really leaves no cycle. A project with a cycle can't pass until the cycle is gone.
- **Shortest among which imports?** Among those that count. If an excused import or a type hint gives a shorter way between the same ends, the longer chain is still reported. Otherwise an exception would excuse more than it names.
- **Which imports are "only for type hints"?** Those that can't run unless `TYPE_CHECKING` is true. An ordinary import whose name is only used in annotations still runs, so it counts.
- **Does `import a.b.c` depend on `a` and `a.b`?** Python runs their `__init__.py` too, but here an import leads only to the module that it names. So what a parent's `__init__.py` imports isn't charged to those who import its children.

## Rules that must always hold
1. Every chain that I'm shown is made of imports that are really in my code, each leading to the next.
2. There's no shorter chain between the same two ends.
3. If a lower layer depends on a higher one, however indirectly, the check fails, unless I've excused an import on every such chain.
4. If I remove the suggested imports, no cycle is left, and I'm never told to remove one that could have stayed.
5. An exception excuses the import that it names and no other, and I'm told of each that matches nothing.
6. An import that's only for type hints is never mistaken for one that runs, or the other way round.
7. The check never passes when a module couldn't be read.
