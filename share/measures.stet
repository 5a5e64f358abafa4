// How looms and carpets are measured. A form shows the message that follows each `where`. The upper
// limits are well past any handmade carpet, and are there to catch a slip of the finger.

// In centimeters.
pub type Width = Int where 1 <= it <= 2_000, "Enter a width from 1 to 2,000 cm."

// In knots for each working day.
pub type StartingPace = Int where 1 <= it <= 500_000, "Enter from 1 to 500,000 knots a day."
