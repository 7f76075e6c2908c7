# Notes

## Open questions about the spec
- **What does protection do?** The spec doesn't say. Here fishing fleets take a share of each stop's food every day, and a reserve keeps them out. It can't move a bloom, but the food lingers for birds that come late.
- **How many is "a few", and how freely do they move?** Three reserves. One that's placed stays until New Year, or the best play would be to drag them along under the birds.

## Rules that must always hold
1. A flock only sets off for a stop that it remembers or can see.
2. A flock only sets off for a stop that it expects to have the fat to reach.
3. Birds never eat more food than a stop holds.
4. Each year's census equals the last, plus chicks, minus losses, and it counts the birds that are really in the flocks.
5. No more than three stops are ever protected.
6. Birds leave their summer homes by the calendar, and every bloom peaks earlier each year.
