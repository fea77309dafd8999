# Notes

## Open questions about the spec
- **How far off is a suspect reading?** SPEC.md doesn't say. Here it's more than 2 mm from the fitted line on any pendulum's batten, and the architect can set another tolerance before the moves begin.
- **How much tilt counts as "tilted"?** Here every pendulum has to swing ten times the tolerance, toward the side that the weight went to, in a reading that wasn't rejected.
- **Is the "starting arrangement" a place for each weight, or just no net shift?** Here each weight has to be back in its own place, and the pendulums have to be read there.
- **Who may use a test?** SPEC.md has no accounts. Here each test has a secret key, and whoever has the key may do anything with that test.

## Rules that must always hold
1. A weight moves only from where it stands, and no other weight moves with it.
2. I get no result until the ship has been tilted both ways, and every weight is back where it started.
3. Every rejected reading stays in my report with its reason. No reading is ever erased or altered.
4. A rejected reading never counts toward my result, and I get no result until it has been repeated.
5. The empty ship is the ship as tested, less the test weights and all that doesn't belong aboard, plus all that's missing.
6. Nothing that the server has confirmed is lost, and a result never changes once it's issued.
7. Nobody sees or changes my test without its key.
