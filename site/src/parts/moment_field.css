.field {
  container-type: inline-size;
  display: flex;
  height: clamp(11rem, 24vw, 17rem);
  margin-bottom: 1.8rem;
}

.day { position: relative; flex: 0 0 calc(100% / var(--days)) }
.day.starts-month { box-shadow: -1px 0 var(--rule) }

.month {
  position: absolute;
  top: 100%;
  padding: 0.5rem 0 0 0.3rem;
  box-shadow: -1px 0 var(--rule);
  color: var(--muted-foreground);
  font-size: 0.8rem;
}

.spot {
  --mark-size: calc(var(--scale) * min(1.2rem, 102cqw / var(--days)));
  position: absolute;
  left: 50%;
  z-index: 1;
  display: flex;
  translate: -50% -50%;
}
