// What a program's file comes to, whichever format it's in.
import ./inits { Inits }
import ./instruction { Address }
import ./mistake { BadOption, Mistake }
import ./program { Program, StartingValues }
import ./syntax { Target }

// Only assembly has inits and labels.
pub data Image { bytes: List<u8>, inits: Inits = Inits.new(), labels: Map<Text, Address> = Map() }

pub fn Image.load(self, overrides: Inits) -> Program {
  Program.load(@bytes, overrides.applied_to(@inits.applied_to(StartingValues {})))
}

pub fn Image.address_of(self, target: Target) -> Address {
  match target {
    :address(address) => address
    :label(name) => @labels.get(name)
      else fail BadOption { option: :until, mistake: Mistake(:undefined_label, name) }
  }
}
