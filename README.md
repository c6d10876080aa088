# The Slow Gem Cutter

An idle workshop, served over HTTP, where trainees grind flat faces onto a rough stone. SPEC.md has
the brief.
