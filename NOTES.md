# Notes

## Open questions
- Should the simulation outlive a restart? SPEC.md doesn't ask for it, so nothing is saved, and each start is a new hospital with its first carriers.
- Should callers sign in? SPEC.md names no users, so anyone who can reach the port may do everything.
- Is a free holding bay enough of "somewhere to land"? We take the stricter reading: a carrier leaves its station only once it has a place in every bay on its way, and in the receiving bin at the end.

## What must always hold
1. A zone never has two carriers moving.
2. A diverter never turns with a carrier inside.
3. A carrier isn't launched unless it has somewhere to land, so no bin or bay overflows.
4. No carrier appears or vanishes unless someone adds or removes it.
5. What I send arrives where I sent it, as long as bins are unloaded and jams are cleared.
6. A fragile load never travels at full speed.
7. A carrier that's reported missing is in the stretch that the report names.
