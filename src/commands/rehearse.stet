// The rehearse command.
import ../origin { Origin }
import ../rehearsal
import ../release { Release }
import ../report { Report }
import ./connection { index_for }
import ./options { Trial }
import ./publish { publish_groups }
import ./release_folder { read_manifest, read_release }
import ./rollback { rollback_groups }

pub fn run(folder: Path, trial: Trial) -> Report {
  // It changes nothing.
  claim never uses Http except [Origin.read_index]
  claim never uses files except [files.read]

  if trial.rollback {
    undone = Release.rollback(read_manifest(folder).name)
    index = index_for(trial)
    report.of_rehearsal(rehearsal.of(index, undone, rollback_groups(index, undone.name)))
  } else {
    wanted = read_release(folder, trial.only)
    index = index_for(trial)
    report.of_rehearsal(rehearsal.of(index, wanted, publish_groups(index, wanted)))
  }
}
