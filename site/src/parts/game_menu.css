.game-menu { min-width: 0 }
.opener { width: 100%; color: #fff; background: #ffffff1c }
.opener:hover { background: #ffffff2e }

.opener span {
  flex: 1;
  overflow: hidden;
  text-align: start;
  text-overflow: ellipsis;
  white-space: nowrap;
}

@media (width < 48rem) {
  .opener { max-width: 44vw }
}
