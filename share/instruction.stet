// One step of a script, which adds `size` bytes to the end of the new file. A copy takes them from
// the caller's old copy at the offset `from`. An insert has no `from`, and its bytes are sent.
pub data Instruction { size: Size, from: Size? = none }
