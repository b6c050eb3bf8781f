// What a dissenter says would change their mind.
import ./values { Value }

pub type Direction = above | below

// For example, measure 3 going above 5.
pub data Condition { measure_id: Int, direction: Direction, threshold: Value }
