//! The gene switch's command line.
use std::process::Command;

#[test]
fn anything_but_one_argument_prints_the_usage() {
    for arguments in [&[][..], &["one.svg", "two.svg"]] {
        let ran = Command::new(env!("CARGO_BIN_EXE_gene_switch")).args(arguments).output().unwrap();
        assert_eq!(String::from_utf8_lossy(&ran.stderr), "usage: gene_switch PLOT.svg\n");
        assert_eq!((ran.status.code(), ran.stdout), (Some(2), vec![]));
    }
}
