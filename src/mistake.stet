// Something that's wrong in a rules file, a plan or a price list. Lines count from 1.
pub data Mistake { line: Int, message: Text }
