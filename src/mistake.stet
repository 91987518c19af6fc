// Something that's wrong in a rules file or a plan. Lines count from 1.
pub data Mistake { line: Int, message: Text }
