.tray { display: grid; grid-template-columns: repeat(8, minmax(0, 44px)); align-items: center; height: 48px; padding: 0 4px; border-radius: 8px; background: #e7dcc2; box-shadow: inset 0 1px 3px #5b463240; }
.tray button { min-width: 0; min-height: 0; padding: 0; }
.more { height: 36px; justify-content: center; font-weight: 700; text-align: center; }
li.order { margin: 0 -14px; padding: 10px 14px; background: #fbefc9; }
