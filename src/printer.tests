// Records what `spread.label` prints, for the tests of spread.stet and input.stet.
import io
import ./classify { Classifier }
import ./input { Input }
import ./spread

pub type Printed { batches: List<List<u8>> = [] }

pub fn Printed.new() -> Printed { Printed {} }
fn Printed.print(edit self, batch: [u8]) { @batches.push(copy batch) }
fn Printed.take_batches(edit self) -> List<List<u8>> { replace(edit @batches, []) }

pub locked port Printer = Printed { print, take_batches }

// Labels the text, and calls `change` each time that it has printed something.
pub fn label_while(
  classifier: Classifier,
  take text: Input,
  change: concurrent fn() fails io.Error,
) {
  spread.label(classifier, text, batch => {
    Printer.print(batch)
    change()
  })
}

// All that's been printed since the last call.
pub fn take_printed() -> List<u8> { Printer.take_batches().join([]) }

pub fn batches_of(classifier: Classifier, take text: Input) -> List<List<u8>> {
  with Printer = Printed {} {
    label_while(classifier, text, () => {})
    Printer.take_batches()
  }
}

pub fn lines_of(classifier: Classifier, take text: Input) -> List<u8> {
  batches_of(classifier, text).join([])
}
