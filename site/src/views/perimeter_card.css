input { width: 3.8rem }

@media screen {
  .corners { max-height: 26rem }
}
