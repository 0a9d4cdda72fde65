use mapper::{cell, Land};
use stet_drainage::{stet, GridError, Terrain};

#[test]
fn water_from_every_cell_reaches_the_edge() {
    for land in [
        Land::valley(80),
        Land::plateau(80),
        Land::from_fn(80, |_, _| 5.0),
    ] {
        let terrain = land.terrain().unwrap();
        for i in 0..80 * 80 {
            let path = terrain.flow_path(&cell(i % 80, i / 80)).unwrap();
            let last = path.last().unwrap();
            assert!([last.column, last.row].iter().any(|n| [0, 79].contains(n)));
        }
    }
}

#[test]
fn a_pit_is_filled_and_no_data_is_left_out() {
    let elevations = [-9999.0, 5., 5., 5., 5., 5., 1., 5., 5., 5., 3., 5.];
    let terrain = Terrain::new(4, 3, 1.0, &elevations, Some(-9999.0)).unwrap();
    let filled = terrain.filled_elevations().unwrap();
    assert!(filled[0].is_nan());
    assert_eq!(filled[6], 3.0);
}

#[test]
fn a_bad_grid_is_refused_with_its_reason() {
    let error = Terrain::new(2, 2, 1.0, &[0.0; 3], None).unwrap_err();
    assert_eq!(error.to_string(), "expected 4 elevations, but got 3");
    assert!(matches!(
        Terrain::new(1, 1, f64::NAN, &[0.0], None),
        Err(stet::Error::Failed(GridError::BadCellSize))
    ));
}
