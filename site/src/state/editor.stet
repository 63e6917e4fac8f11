// The tool in hand.
import ../rules/species { Species }

pub type Tool = select | plant(Species)

pub var tool = Tool.select

pub fn choose(chosen: Tool) { @tool = chosen }
