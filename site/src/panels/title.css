.title {
  position: absolute;
  top: 50%;
  left: clamp(1rem, 3vw, 4rem);
  translate: 0 -50%;
  width: 25rem;
  max-height: calc(100% - 2rem);
  overflow: auto;
}

h1 { font-size: 2.9rem; line-height: 1 }

/* The middle of the title has a loose hinge too. */
h1 span {
  display: inline-block;
  color: var(--primary-text);
  transform-origin: 0 80%;
  animation: droop 5s 1s infinite;
}

@keyframes droop {
  0%, 12%, 85%, 100% { rotate: 0deg }
  3%, 9% { rotate: -2deg }
  6% { rotate: 2deg }
  18% { rotate: 13deg }
  23%, 80% { rotate: 8deg }
}

.start { min-height: 2.8rem; font-size: 1.1rem }

.timetable { padding: 0; border-top: 2px dashed #d3c6a8; list-style: none }
.timetable li { margin: 0; border-bottom: 2px dashed #d3c6a8 }

.timetable button {
  display: grid;
  grid-template-columns: 2.4rem 1fr auto auto;
  align-items: center;
  gap: 0.4rem;
  width: 100%;
  padding: 0.45rem 0.3rem;
  font-weight: 400;
  text-align: left;
}

.timetable button:hover { background: #f7e8c1 }

@media (orientation: portrait) {
  .title {
    inset: auto 0.6rem 0.6rem;
    translate: none;
    width: auto;
    max-width: 28rem;
    max-height: 68%;
    margin-inline: auto;
  }
  h1 { font-size: 1.9rem }
}
