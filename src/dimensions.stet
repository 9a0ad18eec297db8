// How many colors, planes and time points a stack's description says that it has.
pub data Dimensions { colors: Int, planes: Int, times: Int }

// A single time point's planes pass for frames, since programs often save a series that way.
pub fn Dimensions.is_hyperstack(self) -> Bool { @colors > 1 or (@planes > 1 and @times > 1) }
