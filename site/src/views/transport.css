.transport { display: flex; flex-wrap: wrap; align-items: center; justify-content: center; gap: 0.6rem }
.tools { display: flex; flex-wrap: wrap; justify-content: center }
.pair { display: flex }  /* These two stay side by side when the tools wrap. */
input[type="range"] { flex: 1 1 8rem; margin-inline: 0.4rem }
label { margin-inline-end: 0.6rem }
