/* Its eight columns have to fit on a sheet of paper. */
:global(.paper) .to-date :global(:is(td, th)) { min-width: 0; padding-inline: 0.3rem; font-size: 0.72rem }
