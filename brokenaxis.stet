// Decides which empty stretches of a chart's axis to cut out, and maps values, bars and lines
// across the cuts.

pub module
