// Measurements are exact decimals, so adding and subtracting them never rounds.

pub type Mm = Decimal(3)
pub type MmPerHour = Decimal(3)
pub type Kn = Decimal(1)
pub type Bar = Decimal(1)
pub type KnPerBar = Decimal(3)

// What a gauge shows. It rises as the pile sinks.
pub type Dial = Mm where -10_000 <= it <= 10_000

pub type Pressure = Bar where 0 <= it <= 10_000

// Up to 30 days.
pub type Seconds = Int where 1 <= it <= 2_592_000
