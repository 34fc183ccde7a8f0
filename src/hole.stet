// A drill hole's log.

pub data Hole {}
