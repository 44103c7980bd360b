.game-menu { min-width: 0 }
.opener { width: 100%; color: #fff; background: #ffffff1c }
.opener:hover { background: #ffffff2e }

.label { display: flex; flex: 1; min-width: 0; white-space: pre }
.name { overflow: hidden; text-overflow: ellipsis; white-space: nowrap }
.entry { padding-block: 0.3rem; white-space: normal; overflow-wrap: anywhere }

@media (width < 48rem) {
  .opener { max-width: 44vw }
}
