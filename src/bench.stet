// One trainee's work on one week's stone.

pub data Bench { collected_at: Moment }
