# Notes

## Open questions about the spec
- **Do the homes on a former lot bring cars of their own?** Taken as yes. The lot's spaces and
  reservations go, and the new homes follow the pattern for homes. They may have spaces of their own.
- **Is "a weekend" one day or two?** Taken as one typical day, so a plan has 48 hours.
- **Does a car have to stay in one lot from hour to hour?** Taken as no. Each hour is fitted by
  itself, so a real district, where parked cars don't move, may need somewhat more room.

## Rules that must always hold
1. No lot holds more cars than it has spaces.
2. A reserved space serves only its owner, even while it stands empty.
3. Nobody parks in a lot that their building may not use, or beyond its walking limit.
4. Parked and unplaced cars add up to demand, for every building in every hour.
5. I'm told of a shortage only when no rearrangement within walking limits would fit those cars.
6. The answer on the screen is for the plan as it is now, and never for an earlier one.
7. I don't lose my plan without being told: not to a typo, a what-if, a crash or a second window.
